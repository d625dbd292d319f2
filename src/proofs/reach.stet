// Shows that following routes between regions finds just the users that `is_user` describes.
part of reach

proof fn connected_in(routes: Routes, start: Str, end: Str, steps: Steps) {
  require routes.lead(start, end, steps.count)
  claim routes.connect(start, end)
}

proof fn one_more_route(routes: Routes, start: Str, from: Str, to: Str) {
  require routes.connect(start, from), routes.has(from, to)
  claim routes.connect(start, to)

  prove every steps: Steps {
    if routes.lead(start, from, steps.count) { routes.connect(start, to) }
  } by {
    connected_in(routes, start, to, Steps { count: max(steps.count, 0) + 1 })
  }
}

spec fn Routes.stay_in(self, regions: Set<Text>) -> Bool {
  every from in regions {
    every to: Str {
      if @has(from, to) { regions.has(to) }
    }
  }
}

proof fn closed_set_has(routes: Routes, start: Str, regions: Set<Text>, end: Str, steps: Int) {
  require regions.has(start), routes.stay_in(regions), routes.lead(start, end, steps)
  claim regions.has(end)
  decreases steps

  if steps > 0 {
    prove every from, _ in routes.onward {
      if routes.lead(start, from, steps - 1) { regions.has(from) }
    } by {
      closed_set_has(routes, start, regions, from, steps - 1)
    }
  }
}

proof fn closed_set_has_all(routes: Routes, start: Str, regions: Set<Text>) {
  require regions.has(start), routes.stay_in(regions)
  claim every end: Str {
    if routes.connect(start, end) { regions.has(end) }
  } by {
    prove every steps: Steps {
      if routes.lead(start, end, steps.count) { regions.has(end) }
    } by {
      closed_set_has(routes, start, regions, end, steps.count)
    }
  }
}

proof fn user_in(layout: Layout, project: Str, place: Str, steps: Steps) {
  require layout.projects.has(project), gets_to(layout, project, place, steps.count)
  claim is_user(layout, project, place)
}

proof fn one_more_step(layout: Layout, project: Str, from: Str, to: Str) {
  require is_user(layout, project, from)
  require (from == places.parent(to) and not layout.projects.has(to))
    or (layout.links.get(from) == to and not places.is_within(from, to))
  claim is_user(layout, project, to)

  prove every steps: Steps {
    if gets_to(layout, project, from, steps.count) { is_user(layout, project, to) }
  } by {
    user_in(layout, project, to, Steps { count: max(steps.count, 0) + 1 })
  }
}

spec fn are_starts(starts: [Text], layout: Layout) -> Bool {
  starts.has(places.top)
    and (every project in layout.projects { starts.has(project) })
    and every _, target in layout.links { starts.has(target) }
}

proof fn start_is_listed(starts: [Text], place: Str) {
  require starts.has(places.top)
  claim starts.has(start_of(starts, place))
  decreases places.distance_from_top(place)

  if not starts.has(place) { start_is_listed(starts, places.parent(place)) }
}

proof fn uses_whole_region(layout: Layout, starts: [Text], project: Str, place: Str) {
  require are_starts(starts, layout), is_user(layout, project, start_of(starts, place))
  claim is_user(layout, project, place)
  decreases places.distance_from_top(place)

  if not starts.has(place) {
    uses_whole_region(layout, starts, project, places.parent(place))
    one_more_step(layout, project, places.parent(place), place)
  }
}

proof fn route_passes_use_on(
  routes: Routes,
  layout: Layout,
  starts: [Text],
  project: Str,
  from: Str,
  to: Str,
) {
  require are_starts(starts, layout), routes.are_of(layout, starts)
  require is_user(layout, project, from), routes.has(from, to)
  claim is_user(layout, project, to)

  if is_step_down(layout, starts, from, to) {
    // It goes down through the region to the parent, and then one step more.
    uses_whole_region(layout, starts, project, places.parent(to))
    one_more_step(layout, project, places.parent(to), to)
  } else {
    prove every link, target in layout.links {
      if target == to and not places.is_within(link, target) and from == start_of(starts, link) {
        is_user(layout, project, to)
      }
    } by {
      uses_whole_region(layout, starts, project, link)

      // It uses the link, and so the target.
      one_more_step(layout, project, link, to)
    }
  }
}

proof fn reached_is_used(
  routes: Routes,
  layout: Layout,
  starts: [Text],
  project: Str,
  end: Str,
  steps: Int,
) {
  require are_starts(starts, layout), routes.are_of(layout, starts)
  require layout.projects.has(project), routes.lead(project, end, steps)
  claim is_user(layout, project, end)
  decreases steps

  if steps <= 0 {
    // A project uses its own folder.
    user_in(layout, project, end, Steps { count: 0 })
  } else {
    prove every from, regions in routes.onward {
      if regions.has(end) and routes.lead(project, from, steps - 1) {
        is_user(layout, project, end)
      }
    } by {
      reached_is_used(routes, layout, starts, project, from, steps - 1)
      route_passes_use_on(routes, layout, starts, project, from, end)
    }
  }
}

proof fn used_is_reached(
  routes: Routes,
  layout: Layout,
  starts: [Text],
  project: Str,
  place: Str,
  steps: Int,
) {
  require are_starts(starts, layout), routes.are_of(layout, starts)
  require layout.projects.has(project), gets_to(layout, project, place, steps)
  claim routes.connect(project, start_of(starts, place))
  decreases steps

  above = places.parent(place)
  if steps <= 0 {
    // A project's folder starts a region.
    connected_in(routes, project, project, Steps { count: 0 })
  } else if not layout.projects.has(place) and gets_to(layout, project, above, steps - 1) {
    used_is_reached(routes, layout, starts, project, above, steps - 1)
    if starts.has(place) {
      one_more_route(routes, project, start_of(starts, above), place)
    }
  } else {
    prove every link, target in layout.links {
      if target == place
          and not places.is_within(link, target)
          and gets_to(layout, project, link, steps - 1) {
        routes.connect(project, place)
      }
    } by {
      used_is_reached(routes, layout, starts, project, link, steps - 1)

      // The link's region has a route to the target.
      one_more_route(routes, project, start_of(starts, link), place)
    }
  }
}

proof fn routes_find_user(
  routes: Routes,
  layout: Layout,
  starts: [Text],
  project: Str,
  place: Str,
) {
  require are_starts(starts, layout), routes.are_of(layout, starts), layout.projects.has(project)
  claim routes.connect(project, start_of(starts, place)) == is_user(layout, project, place)

  region = start_of(starts, place)
  prove every steps: Steps {
    if gets_to(layout, project, place, steps.count) { routes.connect(project, region) }
  } by {
    used_is_reached(routes, layout, starts, project, place, steps.count)
  }

  prove every steps: Steps {
    if routes.lead(project, region, steps.count) { is_user(layout, project, place) }
  } by {
    reached_is_used(routes, layout, starts, project, region, steps.count)

    // No marker lies between a region's start and a place in it.
    uses_whole_region(layout, starts, project, place)
  }
}

spec fn Regions.follow(self, routes: Routes, projects: [Text]) -> Bool {
  every region, users in @users {
    every user: Str {
      users.has(user) == (projects.has(user) and routes.connect(user, region))
    }
  }
}

proof fn routes_find_the_users(regions: Regions, routes: Routes, layout: Layout, projects: [Text]) {
  require are_starts(regions.users.keys(), layout), routes.are_of(layout, regions.users.keys())
  require regions.follow(routes, projects)
  require every project: Str { projects.has(project) == layout.projects.has(project) }
  claim regions.are_of(layout)

  starts = regions.users.keys()
  prove every place: Str {
    every project: Str {
      regions.has_user(place, project) == is_user(layout, project, place)
    }
  } by {
    start_is_listed(starts, place)
    if layout.projects.has(project) { routes_find_user(routes, layout, starts, project, place) }
  }
}

// Whether `second` gives a project all that the links in `first` do.
spec fn has_links_of(first: Layout, second: Layout, project: Str) -> Bool {
  identical(first.projects, second.projects) and every link, target in first.links {
    second.links.get(link) == target or is_user(second, project, target)
  }
}

proof fn steps_carry_over(first: Layout, second: Layout, project: Str, place: Str, steps: Int) {
  require has_links_of(first, second, project)
  require first.projects.has(project), gets_to(first, project, place, steps)
  claim is_user(second, project, place)
  decreases steps

  above = places.parent(place)
  if steps <= 0 {
    // Both layouts have the project.
    user_in(second, project, place, Steps { count: 0 })
  } else if not first.projects.has(place) and gets_to(first, project, above, steps - 1) {
    steps_carry_over(first, second, project, above, steps - 1)
    one_more_step(second, project, above, place)
  } else {
    prove every link, target in first.links {
      if target == place
          and not places.is_within(link, target)
          and gets_to(first, project, link, steps - 1) {
        is_user(second, project, place)
      }
    } by {
      steps_carry_over(first, second, project, link, steps - 1)

      // If `second` lacks the link, the project uses the target there anyway.
      if second.links.get(link) == target { one_more_step(second, project, link, place) }
    }
  }
}

proof fn use_carries_over(first: Layout, second: Layout, project: Str, place: Str) {
  require has_links_of(first, second, project), is_user(first, project, place)
  claim is_user(second, project, place)

  prove every steps: Steps {
    if gets_to(first, project, place, steps.count) { is_user(second, project, place) }
  } by {
    steps_carry_over(first, second, project, place, steps.count)
  }
}

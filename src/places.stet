// A place is a path below the top of the storage, such as data/mice, with no links in it.

pub const top = "."

// The top is its own parent.
pub fn parent(place: Str) -> Str {
  claim result == top or result.size < place.size
  claim if place == top { result == top }

  (folder, name) = place.cut_last('/')
  if name is none { top } else { folder }
}

// Whether `place` is `branch` itself, or is below it.
pub fn is_within(place: Str, branch: Str) -> Bool {
  if branch == top { return true }
  rest = place.strip_prefix(branch) else return false
  rest.is_empty() or rest.starts_with("/")
}

// This shrinks with each step up, so it shows that a spec which climbs to the top ends.
pub spec fn distance_from_top(place: Str) -> Int {
  if place == top { 0 } else { place.size + 1 }
}

pub spec fn first_match(place: Str, matches: fn(Str) -> Bool) -> Str? {
  claim if result is some(found) { found.size <= max(place.size, 1) }
  decreases distance_from_top(place)

  if matches(place) { return place }
  if place == top { none } else { first_match(parent(place), matches) }
}

// Returns the first match on the way up from `place`, starting with `place` itself.
pub fn nearest(place: Str, matches: fn(Str) -> Bool) -> Str? {
  claim result == first_match(place, matches)

  var at = place
  while not matches(at) {
    invariant first_match(at, matches) == first_match(place, matches)

    if at == top { return none }
    at = parent(at)
  }

  at
}

pub fn common_branch(first: Str, second: Str) -> Text {
  nearest(first, branch => is_within(second, branch)) else panic("the top holds every place")
}

// Returns where a place in the branch `from` is, once that branch has been moved to `to`.
pub fn moved(place: Str, from: Str, to: Str) -> Text {
  if place == from { return to }
  rest = if from == top { place } else { place[from.size + 1..] }
  if to == top { rest } else { "{to}/{rest}" }
}

// Returns the place of a full path, or none if it's outside `root`.
pub fn below(root: Str, path: Str) -> Text? {
  if path == root { return top }
  try path.strip_prefix("{root.trim_suffix("/")}/")
}

expect parent("a/b/c") == "a/b" and parent("a") == top and parent(top) == top
expect is_within("a/b", "a") and is_within("a", "a") and is_within("a", top)
expect not is_within("ab", "a") and not is_within(top, "a")
expect nearest("a/b/c", place => place.size <= 3) == "a/b"
expect nearest("a/b", place => place == "b") is none
expect common_branch("a/b/c", "a/bc") == "a" and common_branch("a", "b") == top
expect below("/lab", "/lab/a/b") == "a/b" and below("/", "/a") == "a" and below("/", "/") == top
expect below("/lab", "/lab") == top and below("/lab", "/labs/a") is none
expect moved("a/b", "a", "c/d") == "c/d/b" and moved("a", "a", "b") == "b"

expect moved("a", top, top) == "a"
  and moved("a", top, "b") == "b/a"
  and moved("a/b", "a", top) == "b"

// Follows symbolic links. The system's realpath gives up at a folder that it may not enter, but a
// link into a locked dataset still has to count as using it.
import file_details
import system

const max_links = 40  // Linux's own limit, beyond which it reports a loop.

// What's at a path. It's `unknown` in a locked folder, or if the path is too long to look up.
pub type Found = nothing | unknown | file | folder | link(Text)

// Returns the full path where a link in `folder` ends up, or none if it leads nowhere. `folder` is
// a full path with no links in it. A name that `find` doesn't know is taken as it's written.
pub fn resolve<E>(folder: Str, target: Str, find: fn(Str) -> Found fails E) -> Text? {
  var resolved = names_in(folder), remaining = List<Text>(), followed = 1
  follow(edit resolved, edit remaining, target)
  while remaining.pop() is some(name) {
    if name is "" | "." | ".." {
      if name == ".." { _ = resolved.pop() }
      continue
    }

    resolved.push(name)
    match find(full_path(resolved)) {
      :nothing => return none
      :file => if not remaining.is_empty() { return none }
      :folder | :unknown => {}
      :link(next) => {
        followed += 1
        if followed > max_links { return none }
        _ = resolved.pop()
        follow(edit resolved, edit remaining, next)
      }
    }
  }

  full_path(resolved)
}

// `remaining` has the next name last. It keeps empty names and dots, which can't follow a file.
fn follow(edit resolved: List<Text>, edit remaining: List<Text>, target: Str) {
  if target.starts_with("/") { resolved.clear() }
  remaining.append(target.split('/').map(name => copy name).reversed())
}

fn names_in(path: Str) -> List<Text> {
  path.split('/').filter(name => name != "" and name != ".").map(name => copy name)
}

fn full_path(names: [Text]) -> Text { "/{names.join("/")}" }

// A link may pass through any folder on its way back into the storage. Nothing there is opened.
pub fn look_up(path: Str) -> Found {
  examine(system.any_path(path)) catch e {
    if e.reason is :invalid | :denied { :unknown } else { fail e }
  }
}

fn examine(path: Path) -> Found {
  found = file_details.metadata(path, follow: false) else return :nothing
  match found.kind {
    :link => :link(system.decode_file_name(file_details.link_target(path)))
    :folder => :folder
    else => :file
  }
}

// Follows symbolic links. The system's realpath gives up at a folder that it may not enter, but a
// link into a locked dataset still has to count as using it.
import file_details
import system

const max_links = 40  // Linux's own limit, beyond which it reports a loop.

// Returns the full path where a link in `folder` ends up, or none if it leads nowhere. `folder` is
// a full path with no links in it. Inside a locked folder, `known_target` says whether a full path
// used to be a link, and where to. Other names there are taken as they're written.
pub fn resolve(folder: Str, target: [u8], known_target: fn(Str) -> Text?) -> Text? {
  var resolved = names_in(folder), remaining = List<Text>(), followed = 1
  follow(edit resolved, edit remaining, target)
  while remaining.pop() is some(name) {
    if name == ".." {
      _ = resolved.pop()
      continue
    }

    resolved.push(name)
    match look_up(full_path(resolved), known_target) {
      :nothing => return none
      :not_a_link => {}
      :link(next) => {
        followed += 1
        if followed > max_links { return none }
        _ = resolved.pop()
        follow(edit resolved, edit remaining, next)
      }
    }
  }

  full_path(resolved)
}

// `remaining` has the next name last.
fn follow(edit resolved: List<Text>, edit remaining: List<Text>, target: [u8]) {
  if target.starts_with("/") { resolved.clear() }
  remaining.append(names_in(system.decode_file_name(target)).reversed())
}

fn names_in(path: Str) -> List<Text> {
  path.split('/').filter(name => name != "" and name != ".").map(name => copy name)
}

fn full_path(names: [Text]) -> Text { "/{names.join("/")}" }

type Found = nothing | not_a_link | link(List<u8>)

// A link may pass through any folder on its way back into the storage. Nothing there is opened.
fn look_up(path: Str, known_target: fn(Str) -> Text?) -> Found {
  target = file_details.link_target(system.any_path(path)) catch e {
    if e.reason is :missing | :not_folder { return :nothing }
    if e.reason is :denied and known_target(path) is some(known) { return :link(known.bytes) }
    if e.reason is :invalid | :denied { return :not_a_link }
    fail e
  }

  :link(target)
}

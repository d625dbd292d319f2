// A generated lab, which is built on the fake disk and also kept as a plain model that works file
// by file. The model calls none of the program's code.
import file_details
import io
import system
import time { Date }

pub table Folder | path: Str {
  mice           | "/here/lab/mice"
  pilot          | "/here/lab/mice/pilot"
  flies          | "/here/lab/flies"
  datasets       | "/here/lab/data"
  genome         | "/here/lab/data/genome"
  genome_v2      | "/here/lab/data/genome-v2"
}

pub const parts_of_block = 60  // Any number of the six folders can share this evenly.

// Day 1 is the first of January 2026, and day 0 is the one before.
pub fn date_of(day: Int) -> Date {
  Date.of(2025, 12, 31)?.plus_days(day) else panic("a test's date is valid")
}

pub type Funder = nih | nsf | doe

// A line of a marker.
pub data Term { funder: Funder, first: Int, last: Int }

type Day = Int where 1 <= it <= 31
type Blocks = Int where 0 <= it <= 9
pub data Project { folder: Folder, funder: Funder, one_end: Day, other_end: Day }

pub type Step =
  | file(Folder, Blocks)
  | folder_link(Folder, target: Folder)
  | file_link(Folder, choice: u8)
  | hard_link(Folder, choice: u8)
  | indirect_link(Folder, via: Folder, target: Folder)

// From a little before January to well after it.
type Start = Int where -5 <= it <= 45
type Length = Int where 0 <= it <= 60
pub data Line { funder: Funder, start: Start, length: Length }

pub type Change =
  | add(Step)
  | rewrite_marker(Folder, Line)
  | add_line(Folder, Line)
  | remove_line(Folder)
  | spoil_marker(Folder)
  | remove_marker(Folder)
  | move(choice: u8, to: Folder)
  | delete(choice: u8)
  | swap_with_flies(Folder)

pub data File { names: List<Text>, blocks: Int }

// `target` is where it ends up, as long as the link that it passes `through` is still there.
pub data Link { name: Text, target: Text, through: Text? = none }

pub data Lab {
  markers: Map<Text, List<Term>> = Map(),  // A faulty one has no terms.
  folder_numbers: Map<Text, Int> = Map(),  // A folder keeps its number when it's moved.
  faulty: Set<Int> = Set(),                // the folders whose latest marker has a mistake
  files: List<File> = [],
  links: List<Link> = [],
  names_made: Int = 0,
}

pub fn Lab.new(projects: [Project]) -> Lab {
  var lab = Lab {}
  lab.make_folders()
  for _, project in Map.of(projects, project => (project.folder, project)) {
    Project { folder, funder, one_end, other_end } = project
    (first, last) = (min(one_end, other_end), max(one_end, other_end))
    lab.mark(folder, [Term { funder, first, last }])
  }

  lab.apply(:file(:genome, 7))
  lab
}

fn Lab.mark(edit self, folder: Folder, terms: [Term], bad_line: Str = "") {
  lines = terms.map(term => "{term.funder.name} {date_of(term.first)} {date_of(term.last)}\n")
  @delete("{folder.path}/.grant")
  @write("{folder.path}/.grant", lines.join("") + bad_line)
  has_overlap = terms.any(one => terms.any(other => {
    one.funder != other.funder and one.first <= other.first <= one.last
  }))

  is_faulty = has_overlap or bad_line != ""
  @markers[folder.path] = if is_faulty { [] } else { terms }
  number = @folder_numbers[folder.path]
  if is_faulty { _ = @faulty.add(number) } else { _ = @faulty.swap_remove(number) }
}

fn Line.term(self) -> Term {
  Term { funder: @funder, first: @start, last: @start + @length }
}

fn Lab.terms_in(self, folder: Folder) -> List<Term> { @markers.get(folder.path) else [] }

pub fn Lab.change(edit self, change: Change) {
  match change {
    :add(step) => if step is :file(_, _) or not @files.is_empty() { @apply(step) }
    :rewrite_marker(folder, line) => @mark(folder, [line.term()])
    :add_line(folder, line) => @mark(folder, @terms_in(folder) + [line.term()])
    :remove_line(folder) => {
      terms = @terms_in(folder)
      if not terms.is_empty() { @mark(folder, terms[1..]) }
    }
    :spoil_marker(folder) => @mark(folder, @terms_in(folder), bad_line: "nih soon 2026-12-31")
    :remove_marker(folder) => {
      @delete("{folder.path}/.grant")
      _ = @markers.swap_remove(folder.path)
    }
    :move(choice, folder) => if @choose_name(choice) is some(name) {
      @move(name, @new_name(folder))
    }
    :delete(choice) => if @choose_name(choice) is some(name) { @delete(name) }
    :swap_with_flies(folder) => if folder != :flies {
      @move(Folder.flies.path, "/here/lab/spare")
      @move(folder.path, Folder.flies.path)
      @move("/here/lab/spare", folder.path)
      @make_folders()
    }
  }
}

// Chooses a file or a link, other than a marker.
fn Lab.choose_name(self, choice: u8) -> Text? {
  names = (@files.flat_map(file => file.names) + @links.map(link => link.name)).filter(
    name => not name.ends_with("/.grant")
  )
  if names.is_empty() { none } else { names[Int(choice) % names.size] }
}

fn Lab.delete(edit self, name: Str) {
  io.remove(system.any_path(name), durable: false)
  for edit file in @files { file.names.retain(other => other != name) }
  @files.retain(file => not file.names.is_empty())
  @links.retain(link => link.name != name)
}

// Adds to each file that has names both in this folder and outside it.
pub fn Lab.grow_files_across(edit self, folder: Folder) {
  for edit file in @files {
    outside = file.names.first_where(name => not is_under(name, folder.path)) else continue
    if not file.has_name_in(folder) { continue }
    file_details.append(system.any_path(outside), "x".repeat(512), 0o600)
    file.blocks += 1
  }
}

// Links to what's moved still lead to its old path.
pub fn Lab.move(edit self, from: Str, to: Str) {
  io.rename(system.any_path(from), system.any_path(to), durable: false)
  for edit file in @files { file.names = file.names.map(name => moved(name, from, to)) }
  for edit link in @links { link.name = moved(link.name, from, to) }
  @markers = Map.of_pairs(@markers.map((folder, terms) => (moved(folder, from, to), terms)))
  @folder_numbers =
    Map.of_pairs(@folder_numbers.map((folder, number) => (moved(folder, from, to), number)))
}

pub fn moved(path: Str, from: Str, to: Str) -> Text {
  if is_under(path, from) { to + path[from.size..] } else { path }
}

fn Lab.make_folders(edit self) {
  for folder in Folder.all {
    if @folder_numbers.has(folder.path) { continue }
    @folder_numbers[folder.path] = @folder_numbers.size
    io.make_folders(system.any_path(folder.path), durable: false)
  }
}

pub fn Lab.apply(edit self, step: Step) {
  match step {
    :file(folder, blocks) => @write(@new_name(folder), "x".repeat(512 * blocks))
    :folder_link(folder, target) => _ = @link(folder, target.path)
    :file_link(folder, choice) => _ = @link(folder, @files[Int(choice) % @files.size].names[0])
    :hard_link(folder, choice) => {
      name = @new_name(folder)
      edit names = @files[Int(choice) % @files.size].names
      file_details.make_hard_link(system.any_path(names[0]), system.any_path(name))
      names.push(name)
    }
    :indirect_link(folder, via, target) => {
      (parent, child) = target.path.cut_last('/')
      through = @link(via, parent)
      name = @new_name(folder)
      make_symlink(name, "{through}/{child else ""}")
      @links.push(Link { name, target: target.path, through })
    }
  }
}

fn Lab.new_name(edit self, folder: Folder) -> Text {
  @names_made += 1
  "{folder.path}/{@names_made}"
}

fn Lab.write(edit self, name: Str, contents: Str) {
  io.save(system.any_path(name), contents, durable: false)
  @files.push(File { names: [name], blocks: contents.size.ceil_div(512) })
}

// Returns the new link's name.
fn Lab.link(edit self, folder: Folder, target: Str) -> Text {
  name = @new_name(folder)
  make_symlink(name, target)
  @links.push(Link { name, target })
  name
}

fn make_symlink(name: Str, target: Str) {
  file_details.make_symlink(system.any_path(target), system.any_path(name))
}

pub fn is_under(path: Str, branch: Str) -> Bool { "{path}/".starts_with("{branch}/") }

pub fn File.has_name_in(self, folder: Folder) -> Bool {
  @names.any(name => is_under(name, folder.path))
}

fn Lab.branch_has(self, branch: Str, path: Str) -> Bool {
  is_under(path, branch)
    and @markers.all((inner, _) => is_under(branch, inner) or not is_under(path, inner))
}

fn Lab.is_followed(self, link: Link) -> Bool {
  not is_under(link.name, link.target)
    and (link.through is none or @links.any(other => other.name == link.through))
}

// Returns the projects that reach any of these paths.
pub fn Lab.users_of(self, paths: [Text]) -> List<Text> {
  @markers.keys().filter(project => {
    var branches: List<Text> = [project], done = 0
    while done < branches.size {
      for link in @links {
        if @branch_has(branches[done], link.name) and @is_followed(link) {
          _ = branches.push_unique(link.target)
        }
      }

      done += 1
    }

    paths.any(path => branches.any(branch => @branch_has(branch, path)))
  })
}

// A small survey that tests change by hand, and a short way to write what it holds.
import ../holdings
import ../markers { Marker }
import ../surveys { Project, Survey }
import ./helpers { date, folders_of }

// Two projects, and a dataset with a folder inside it.
pub fn lab(links: [(Text, Text)]) -> Survey {
  Survey {
    date: date("2026-01-01"),
    root: "/lab",
    projects: Map.of(["a", "b"], place => (copy place, Project { marker: Marker {} })),
    links: Map.of_pairs(links),
    folders: folders_of([("data/set", 100), ("data/set/part", 20)]),
  }
}

// A ~ marks a size that's estimated.
pub fn listing(survey: Survey) -> Text {
  holdings.of(survey, Set.of(survey.projects.keys()))
    .map(held => {
      mark = if held.is_unreadable { "~" } else { "" }
      "{held.place} {mark}{held.bytes} [{held.users.keys().sorted().join(" ")}]"
    })
    .join(", ")
}

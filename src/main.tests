// These tests run the real main on a simulated machine.
import file_details
import server/scenarios {
  CommandResult, check_all_or_nothing, check_concurrent, main_host, read_file, run_command,
  write_file,
}

const block = 512

// Each marker takes a block too.
fn with_lab(scene: fn()) {
  scenarios.run(main, autostart: false, () => {
    write_file("lab/mice/.grant", "NIH 2025-07-01 2026-01-20")
    write_file("lab/mice/scans", "x".repeat(2 * block))
    write_file("lab/flies/.grant", "NSF 2026-01-01 2026-12-31")
    write_file("lab/data/genome/all", "x".repeat(4 * block))
    write_file("lab/old/thesis", "x".repeat(2 * block))
    link("lab/mice/genome", "../data/genome")
    link("lab/flies/genome", "/here/lab/data/genome")
    scene()
  })
}

fn link(at: Path, target: Path) {
  main_host().run_function(() => file_details.make_symlink(target, at))
}

fn lock_out(folder: Path) {
  main_host().run_function(() => file_details.chmod(folder, 0))
}

fn survey_on(day: Str) -> CommandResult { run_command("survey lab -s saved --date {day}") }

fn failure(message: Str) -> CommandResult {
  CommandResult { exit_code: 1, stderr: "grantbill: {message}\n" }
}

test "a survey is saved under its date, and only replaced on request" with scenarios {
  with_lab(() => {
    expect survey_on("2026-01-15")
      == CommandResult { stdout: "Saved the survey for 2026-01-15: 5,120 bytes, 2 projects.\n" }
    first = read_file("saved/2026-01-15.json")
    write_file("lab/more", "x")
    expect survey_on("2026-01-15")
      == failure("there's already a survey for that day. To redo it, add --replace")
    expect read_file("saved/2026-01-15.json") == first
    expect survey_on("2026-01-15 --replace").exit_code == 0
    expect read_file("saved/2026-01-15.json") != first
  })
}

test "a survey is saved despite gaps and faulty markers, and says so" with scenarios {
  with_lab(() => {
    _ = survey_on("2026-01-01")
    lock_out("lab/data")
    write_file("lab/mice/.grant", "NIH")
    expect survey_on("2026-01-15") == CommandResult {
      exit_code: 3,
      stdout: "Saved the survey for 2026-01-15: 5,120 bytes, 2 projects.\n",
      stderr: "grantbill: data is estimated: access is denied\n"
        + "grantbill: mice/.grant is faulty: line 1: expected GRANT FIRST-DAY LAST-DAY\n",
    }
  })
}

test "a survey of nothing, or of the future, is refused" with scenarios {
  with_lab(() => {
    expect run_command("survey gone -s saved") == failure(`"gone": no such file or folder`)
    expect survey_on("9999-01-01") == failure("that date is in the future")
    expect survey_on("2026-02-30").exit_code == 2
  })
}

// A failed read rightly gives a third outcome, which is a survey with a gap. So disk errors are
// tried on the two halves, in scan.tests and history.tests.
test "after a kill or a power cut, a survey is saved whole or not at all" with scenarios {
  with_lab(() => {
    _ = survey_on("2026-01-15")
    write_file("lab/more", "x")
    check_all_or_nothing("survey lab -s saved --date 2026-01-15 --replace", except: [:error])
  })
}

test "two surveys at once act as if one ran after the other" with scenarios {
  with_lab(() => {
    check_concurrent(
      "survey lab/old -s saved --date 2026-01-15",
      "survey lab/data -s saved --date {each("2026-01-15", "2026-01-16")}",
    )
  })
}

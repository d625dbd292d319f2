// These tests run the real main on a simulated machine.
import file_details
import server/scenarios {
  CommandResult, check_all_or_nothing, check_concurrent, main_host, read_file, run_command,
  write_file,
}
import ./support/commands { failure }
import ./support/helpers { squeezed_lines }

const block = 512
const january_bill: [u8] = embed "../test/january.out"

// Each marker takes a block too.
fn with_lab(scene: fn()) {
  scenarios.run(main, autostart: false, () => {
    write_file("lab/mice/.grant", "NIH 2025-07-01 2026-01-20")
    write_file("lab/mice/scans", "x".repeat(2 * block))
    write_file("lab/flies/.grant", "NSF 2026-01-01 2026-12-31")
    write_file("lab/data/genome/all", "x".repeat(4 * block))
    write_file("lab/old/thesis", "x".repeat(2 * block))
    link("lab/mice/genome", "../data/genome")
    link("lab/flies/genome", "/here/lab/data/genome")
    scene()
  })
}

fn link(at: Path, target: Path) {
  main_host().run_function(() => file_details.make_symlink(target, at))
}

fn lock_out(folder: Path) {
  main_host().run_function(() => file_details.chmod(folder, 0))
}

fn survey_on(day: Str) -> CommandResult { run_command("survey lab -s saved --date {day}") }

test "a survey is saved under its date, and only replaced on request" with scenarios {
  with_lab(() => {
    expect survey_on("2026-01-15")
      == CommandResult { stdout: "Saved the survey for 2026-01-15: 5,120 bytes, 2 projects.\n" }
    first = read_file("saved/2026-01-15.json")
    write_file("lab/more", "x")
    expect survey_on("2026-01-15")
      == failure("there's already a survey for that day. To redo it, add --replace")
    expect read_file("saved/2026-01-15.json") == first
    expect survey_on("2026-01-15 --replace").exit_code == 0
    expect read_file("saved/2026-01-15.json") != first
  })
}

test "empty files take no space, and empty markers still make projects" with scenarios {
  scenarios.run(main, autostart: false, () => {
    write_file("lab/mice/.grant", "")
    write_file("lab/mice/pilot/.grant", "")
    write_file("lab/home/notes", "")
    expect survey_on("2026-01-31")
      == CommandResult { stdout: "Saved the survey for 2026-01-31: 0 bytes, 2 projects.\n" }
    expect survey_on("2026-01-31")
      == failure("there's already a survey for that day. To redo it, add --replace")
  })
}

test "a survey is saved despite gaps and faulty markers, and says so" with scenarios {
  with_lab(() => {
    _ = survey_on("2026-01-01")
    lock_out("lab/data")
    write_file("lab/mice/.grant", "NIH")
    expect survey_on("2026-01-15") == CommandResult {
      exit_code: 3,
      stdout: "Saved the survey for 2026-01-15: 5,120 bytes, 2 projects.\n",
      stderr: "grantbill: data is estimated: access is denied\n"
        + "grantbill: mice/.grant is faulty: line 1: expected GRANT FIRST-DAY LAST-DAY\n",
    }
  })
}

fn hard_link(from: Path, at: Path) {
  main_host().run_function(() => file_details.make_hard_link(from, at))
}

test "a survey is saved, and names every folder that shares a marker" with scenarios {
  with_lab(() => {
    hard_link("lab/mice/.grant", "lab/.grant")
    hard_link("lab/mice/.grant", "lab/old/.grant")
    hard_link("lab/flies/.grant", "lab/data/genome/.grant")
    expect survey_on("2026-01-15") == CommandResult {
      exit_code: 3,
      stdout: "Saved the survey for 2026-01-15: 5,120 bytes, 5 projects.\n",
      stderr: "grantbill: .grant and mice/.grant are hard links to one marker\n"
        + "grantbill: .grant and old/.grant are hard links to one marker\n"
        + "grantbill: data/genome/.grant and flies/.grant are hard links to one marker\n",
    }

    expect read_file("saved/2026-01-15.json") is not none
  })
}

test "a marker's other names don't matter, unless they're markers in the storage" with scenarios {
  with_lab(() => {
    hard_link("lab/mice/.grant", "lab/old/mice.grant")
    hard_link("lab/mice/.grant", ".grant")
    link("lab/old/terms", "../flies/.grant")
    expect survey_on("2026-01-15")
      == CommandResult { stdout: "Saved the survey for 2026-01-15: 5,120 bytes, 2 projects.\n" }
  })
}

test "a locked folder is estimated from the nearest survey, before or after" with scenarios {
  (day, bytes) = each(("02", "5,632"), ("09", "6,144"), ("15", "6,144"), ("16", "6,656"))
  with_lab(() => {
    for at, readable_day in ["01", "10", "20"] {
      write_file("lab/data/growing", "x".repeat((at + 1) * block))
      _ = survey_on("2026-01-{readable_day}")
    }

    lock_out("lab/data")
    expect survey_on("2026-01-{day}").stdout
      == "Saved the survey for 2026-01-{day}: {bytes} bytes, 2 projects.\n"
  })
}

test "replacing a survey of the wrong folder keeps a locked project" with scenarios {
  with_lab(() => {
    _ = survey_on("2026-01-01")
    lock_out("lab/mice")
    _ = run_command("survey lab/old -s saved --date 2026-01-15")
    expect survey_on("2026-01-15 --replace").stdout
      == "Saved the survey for 2026-01-15: 5,120 bytes, 2 projects.\n"
  })
}

test "a mistaken survey leaves no trace once it's replaced" with scenarios {
  mistake = each("lab", "lab/old --cross-mounts", ". --cross-mounts")
  locked: List<Text> = each(["lab/mice"], ["lab/data/genome"], ["lab/mice", "lab/data/genome"])
  with_lab(() => {
    main_host().edit_disk(disk => disk.mount("lab/data"))
    _ = survey_on("2026-01-01 --cross-mounts")
    for folder in locked { lock_out(system.any_path(folder)) }
    _ = survey_on("2026-01-15 --cross-mounts")
    expected = read_file("saved/2026-01-15.json")

    expect run_command("survey {mistake} -s saved --date 2026-01-15 --replace").exit_code is 0 | 3
    _ = survey_on("2026-01-15 --cross-mounts --replace")
    expect read_file("saved/2026-01-15.json") == expected
  })
}

test "a locked folder keeps the size that the survey being replaced had read" with scenarios {
  with_lab(() => {
    if each(false, true) { _ = survey_on("2026-01-01") }
    write_file("lab/mice/more", "x")
    _ = survey_on("2026-01-15")
    lock_out("lab/mice")
    expect survey_on("2026-01-15 --replace").stdout
      == "Saved the survey for 2026-01-15: 5,632 bytes, 2 projects.\n"
  })
}

test "a survey of nothing, or of the future, is refused" with scenarios {
  with_lab(() => {
    expect run_command("survey gone -s saved") == failure(`"gone": no such file or folder`)
    expect survey_on("9999-01-01") == failure("that date is in the future")
    expect survey_on("2026-02-30").exit_code == 2
  })
}

// The simulated clock starts on 2027-03-01, just after 09:00 UTC.
test "a survey is dated by the local day, and the next day is refused" with scenarios {
  (time_zone, today, tomorrow) =
    each(("HST10", "2027-02-28", "2027-03-01"), ("JST-9", "2027-03-01", "2027-03-02"))
  scenarios.run(main, autostart: false, settings: ["TZ={time_zone}"], () => {
    write_file("lab/file", "x")
    expect run_command("survey lab -s saved").stdout
      == "Saved the survey for {today}: 512 bytes, 0 projects.\n"
    expect survey_on(tomorrow) == failure("that date is in the future")
  })
}

test "a survey says which file systems it left out, unless it's told to include them"
    with scenarios {
  with_lab(() => {
    main_host().edit_disk(disk => disk.mount("lab/old"))
    expect survey_on("2026-01-01") == CommandResult {
      stdout: "Saved the survey for 2026-01-01: 4,096 bytes, 2 projects.\n",
      stderr: "grantbill: left out old, which is another file system\n",
    }

    expect survey_on("2026-01-02 --cross-mounts")
      == CommandResult { stdout: "Saved the survey for 2026-01-02: 5,120 bytes, 2 projects.\n" }
  })
}

test "a snapshot's survey doesn't drop a link to the live storage in silence" with scenarios {
  with_lab(() => {
    main_host().run_function(() => io.rename("lab", "snapshot"))
    if each(false, true) { write_file("lab/data/genome/all", "x") }
    expect run_command("survey snapshot -s saved --date 2026-01-15").stderr
      == "grantbill: left out 1 link with a full path, such as flies/genome. "
        + "If this is a snapshot, redo it with --snapshot-of\n"
  })
}

// A failed read rightly gives a third outcome, which is a survey with a gap. So disk errors are
// tried on the two halves, in scan.tests and history.tests.
test "after a kill or a power cut, a survey is saved whole or not at all" with scenarios {
  with_lab(() => {
    _ = survey_on("2026-01-15")
    write_file("lab/more", "x")
    check_all_or_nothing("survey lab -s saved --date 2026-01-15 --replace", except: [:error])
  })
}

test "two surveys at once act as if one ran after the other" with scenarios {
  with_lab(() => {
    check_concurrent(
      "survey lab/old -s saved --date 2026-01-15",
      "survey lab/data -s saved --date {each("2026-01-15", "2026-01-16")}",
    )
  })
}

// The lab holds 10 blocks for 31 days, so at this price a block costs 1.00 a day.
const bill_january = "bill 2026-01 310 -s saved"

test "a bill has a summary, a statement for each grant, and the unclaimed space" with scenarios {
  with_lab(() => {
    _ = survey_on("2025-12-31")
    lock_out("lab/data")
    _ = survey_on("2026-01-31")
    expect run_command(bill_january) == CommandResult { stdout: january_bill.utf8_lossy() }
  })
}

test "one grant's statement names no other" with scenarios {
  with_lab(() => {
    _ = survey_on("2026-01-15")
    statement = run_command("{bill_january} --grant NSF").stdout
    expect statement.contains("Grant NSF: 93.00\n") and not statement.contains("NIH")
  })
}

test "a corrected marker corrects the bill, and --as-of prints it as it was" with scenarios {
  with_lab(() => {
    _ = survey_on("2026-01-15")
    original = run_command(bill_january)
    figures = run_command("daily 2026-01 -s saved")
    expect original.stdout.contains("Grant NIH: 100.00\n")
    write_file("lab/mice/.grant", "NIH 2025-07-01 2026-01-10")
    _ = survey_on("2026-03-15")
    expect run_command(bill_january).stdout.contains("Grant NIH: 50.00\n")
    expect run_command("{bill_january} --as-of 2026-01-15") == original
    expect run_command("daily 2026-01 -s saved --as-of 2026-01-15") == figures
  })
}

test "dates that a snapshot corrects hold through a later survey's estimate" with scenarios {
  with_lab(() => {
    write_file("lab/mice/.grant", "NIH 2025-07-01 2026-12-31")
    _ = survey_on("2026-01-01")
    lock_out("lab/mice")
    _ = survey_on("2026-03-01")
    main_host().run_function(() => file_details.chmod("lab/mice", 0o700))
    write_file("lab/mice/.grant", "NIH 2025-07-01 2026-01-10")
    added = survey_on("2026-02-01")
    expect run_command(bill_january).stdout.contains("Grant NIH: 50.00\n")
    expect run_command("bill 2026-03 310 -s saved --grant NIH")
      == failure("that grant pays for nothing in that month")
    expect added.exit_code == 0
  })
}

test "a project that's moved out of a folder before it's locked has one share" with scenarios {
  with_lab(() => {
    main_host().run_function(() => io.rename("lab/flies", "lab/old/flies"))
    _ = survey_on("2025-11-01")
    main_host().run_function(() => io.rename("lab/old/flies", "lab/flies"))
    lock_out("lab/old")
    expect survey_on("2026-01-01").stdout
      == "Saved the survey for 2026-01-01: 5,120 bytes, 2 projects.\n"
    expect run_command(bill_january).stdout.contains("Grant NSF: 93.00\n")
  })
}

test "a folder that was never read is shown with an unknown size" with scenarios {
  with_lab(() => {
    lock_out("lab/data")
    _ = survey_on("2026-01-15")
    lines = squeezed_lines(run_command(bill_january).stdout)
    expect lines.has("flies data Jan 1-31 31 unknown 1/2 0.000 0.00 estimated: unreadable")
  })
}

test "the bill for empty storage is all unclaimed" with scenarios {
  with_lab(() => {
    write_file("empty/file", "")
    _ = run_command("survey empty -s saved")
    expect run_command(bill_january).stdout
      .ends_with("Unclaimed: 310.00\nNo data was found, so the whole bill is unclaimed.\n")
  })
}

test "a bill is refused rather than guessed" with scenarios {
  with_lab(() => {
    expect run_command(bill_january) == failure(`"saved": no such file or folder`)
    _ = survey_on("2026-01-15")
    expect run_command("{bill_january} --as-of 2026-01-14") == failure("there's no survey to go by")
    expect run_command("{bill_january} --grant DOE")
      == failure("that grant pays for nothing in that month")
    for operands in ["2026-13 1", "2026-01 -1", "2026-01 1.005", "2026-01 1,200"] {
      expect run_command("bill {operands} -s saved").exit_code == 2
    }

    write_file("saved/2026-02-15.json", "")
    damaged = run_command(bill_january)
    expect damaged.exit_code == 1 and damaged.stdout == "" and damaged.stderr.contains("is damaged")
  })
}

test "the daily figures have a row for each share on each day" with scenarios {
  with_lab(() => {
    _ = survey_on("2026-01-31")
    rows = run_command("daily 2026-01 -s saved").stdout.lines().map(row => copy row)
    expect rows.size == 1 + 31 * 5
    expect rows[0] == "day,grant,project,data,bytes,sharers,basis,survey"
    expect rows.has("2026-01-20,NIH,mice,data/genome,2048,2,estimated: no survey,2026-01-31")
    expect rows.last_items(5) == [
      "2026-01-31,NSF,flies,data/genome,2048,2,measured,2026-01-31",
      "2026-01-31,,mice,data/genome,2048,2,measured,2026-01-31",
      "2026-01-31,NSF,flies,flies,512,1,measured,2026-01-31",
      "2026-01-31,,mice,mice,1536,1,measured,2026-01-31",
      "2026-01-31,,,old,1024,1,measured,2026-01-31",
    ]
  })
}

test "a folder's name can't send control codes to the terminal" with scenarios {
  with_lab(() => {
    write_file("lab/a\u{1b}[2J/.grant", "DOE 2026-01-01 2026-12-31")
    _ = survey_on("2026-01-31")
    for command in [bill_january, "daily 2026-01 -s saved"] {
      printed = run_command(command).stdout
      expect printed.contains("[2J") and not printed.contains("\u{1b}")
    }
  })
}

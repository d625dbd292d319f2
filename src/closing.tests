// Closes months of the example lab by the real commands. February's survey finds that NIH ended
// early.
import io
import server/scenarios {
  CommandResult, check_all_or_nothing, check_concurrent, main_host, run_command, write_file,
}
import ./main
import ./support/commands { failure, run, save }
import ./support/example_lab { lab_on }

const nih_all_year = "NIH 2025-07-01 2026-12-31"
const nih_ended_early = "NIH 2025-07-01 2026-01-05\nDOE 2026-01-11 2026-12-31"

fn with_surveys(scene: fn()) {
  scenarios.run(main.main, autostart: false, () => {
    save(lab_on("2025-12-31", nih_all_year))
    save(lab_on("2026-01-31", nih_all_year))
    save(lab_on("2026-02-28", nih_ended_early))
    scene()
  })
}

fn saved_files() -> Map<Text, Text> {
  main_host()
    .run_function(() => Map.of(io.list_names("s"), name => (name, io.read_text("s/{name}"))))
}

fn expect_refusal(command: Str, message: Str) {
  before = saved_files()
  expect run(command) == failure(message)
  expect saved_files() == before
}

const close_january = "close 2026-01 3100 --as-of 2026-01-31"
const unsurveyed_end = "there's no survey on or after that month's last day"

test "months are closed in any order, but only once" with scenarios {
  with_surveys(() => {
    expect run("close 2026-02 2800")
      == CommandResult { stdout: "Closed 2026-02: 2,800.00, revision 1.\n" }
    expect run(close_january) == CommandResult { stdout: "Closed 2026-01: 3,100.00, revision 1.\n" }
    expect_refusal("close 2026-01 1", "that month is already closed. To change its bill, use amend")
  })
}

test "a month is only closed with a survey from its last day on" with scenarios {
  with_surveys(() => {
    save(lab_on("2026-03-30", nih_ended_early))
    expect_refusal("close 2026-03 3100", unsurveyed_end)
    save(lab_on("2026-04-01", nih_ended_early))
    expect_refusal("close 2026-03 3100 --as-of 2026-03-31", unsurveyed_end)
    expect run("close 2026-03 3100").exit_code == 0
  })
}

test "closing makes no folder of surveys" with scenarios {
  with_surveys(() => {
    expect run_command("close 2026-01 3100 -s typo").exit_code == 1
    expect not main_host().run_function(() => io.exists("typo"))
  })
}

test "whatever fails, a month is closed whole or not at all" with scenarios {
  with_surveys(() => check_all_or_nothing("{close_january} -s s"))
}

test "closing takes turns with another close, and with a survey" with scenarios {
  with_surveys(() => {
    write_file("lab/mice/.grant", "NIH 2025-07-01 2026-01-20")
    other = each("close 2026-01 1", "survey lab --date 2026-01-31 --replace")
    check_concurrent("{close_january} -s s", "{other} -s s")
  })
}

fn remove_file(name: Str) { main_host().run_function(() => io.remove("s/{name}")) }

const reports: List<Text> = ["bill 2026-01 3100", "bill 2026-01 3100 --grant NIH", "daily 2026-01"]

fn as_revision(number: Int, draft: Str) -> Text {
  if draft.starts_with("day,") { draft } else { "Closed, revision {number}.\n{draft}" }
}

test "a closed month prints as it did, whatever happens to the surveys" with scenarios {
  report = each(reports)
  with_surveys(() => {
    expected = as_revision(1, run("{report} --as-of 2026-01-31").stdout)
    _ = run(close_january)
    expect run(report).stdout == expected
    save(lab_on("2026-01-31", "NIH 2026-07-01 2027-06-30"))
    expect run(report).stdout == expected
    for day in ["2025-12-31", "2026-01-31", "2026-02-28"] { remove_file("{day}.json") }
    expect run(report).stdout == expected
    expect run("{report} --revision 1") == CommandResult { stdout: expected }
  })
}

test "a draft works from the surveys, even if the month is closed or its revision is damaged"
    with scenarios {
  report = each(reports)
  with_surveys(() => {
    (now, then) = (run(report), run("{report} --as-of 2026-01-31"))
    expect now != then and run("{report} --draft") == now
    _ = run("close 2026-01 1")
    if each(false, true) { write_file("s/2026-01.revision-1.json", "") }
    expect run("{report} --draft") == now and run("{report} --as-of 2026-01-31") == then
    expect run("{report} --draft --as-of 2026-01-31") == then
  })
}

test "a closed bill refuses another amount, and a grant that it doesn't have" with scenarios {
  option = each("", "--revision 1")
  with_surveys(() => {
    _ = run(close_january)
    expect_refusal(
      "bill 2026-01 3100.01 {option}",
      "that revision's amount is 3,100.00. For another amount, add --draft or use amend",
    )
    expect_refusal(
      "bill 2026-01 3100 --grant DOE {option}",
      "that grant pays for nothing in that month",
    )
  })
}

test "a revision has to exist, and can't be a draft" with scenarios {
  report = each(reports)
  with_surveys(() => {
    expect_refusal("{report} --revision 1", "that month has no such revision")
    _ = run(close_january)
    for number in [-1, 0, 2] {
      expect_refusal("{report} --revision {number}", "that month has no such revision")
    }

    for option in ["--draft", "--as-of 2026-01-31"] {
      expect run("{report} --revision 1 {option}") == CommandResult {
        exit_code: 2,
        stderr: "grantbill: --revision can't go with --draft or --as-of (see --help)\n",
      }
    }
  })
}

fn expect_damage(command: Str) {
  stopped = run(command)
  expect stopped.exit_code == 1 and stopped.stdout == "" and stopped.stderr.contains("is damaged")
}

test "a damaged revision isn't printed or closed over, and stops no other month" with scenarios {
  with_surveys(() => {
    write_file("s/2026-01.revision-1.json", "")
    for report in reports { expect_damage(report) }
    expect_refusal(close_january, "that month is already closed. To change its bill, use amend")
    expect run("close 2026-02 2800").exit_code == 0 and run("bill 2026-02 2800").exit_code == 0
  })
}

const needs_amend = "grantbill: 2026-01 is out of date, and needs amend\n"

test "a correction is reported, unless a revision is asked for" with scenarios {
  with_surveys(() => {
    _ = run(close_january)
    stdout = """
      Closed, revision 1.
      Storage bill for 2026-01: 3,100.00 for 310.000 MB-days
      Days measured: 1. Days estimated from the nearest survey: 30.

      Days       Nearest survey  Folder      MB
      Jan 1-15   2025-12-31      /lab    10.000
      Jan 16-31  2026-01-31      /lab    10.000

      Grant NIH: 1,550.00
      Project  Data         Dates     Days  Mean MB  Share  MB-days    Charge  Basis
      mice     data/genome  Jan 31       1    8.000    1/2    4.000     40.00  measured
      mice     mice         Jan 31       1    1.000    all    1.000     10.00  measured
      mice     data/genome  Jan 1-30    30    8.000    1/2  120.000  1,200.00  estimated: no survey
      mice     mice         Jan 1-30    30    1.000    all   30.000    300.00  estimated: no survey

      """
    expect run("bill 2026-01 3100 --grant NIH")
      == CommandResult { exit_code: 3, stdout, stderr: needs_amend }
    expect run("bill 2026-01 3100 --grant NIH --revision 1") == CommandResult { stdout }
  })
}

fn outcome(command: Str) -> (Int, Text) {
  ended = run(command)
  (ended.exit_code, ended.stderr)
}

test "a month is out of date just while a draft has other charges or days" with scenarios {
  amount = each("3100", "0")
  report = each("bill 2026-01 {amount}", "bill 2026-01 {amount} --grant NSF", "daily 2026-01")
  with_surveys(() => {
    _ = run("close 2026-01 {amount} --as-of 2026-01-31")
    expect outcome(report) == (3, needs_amend)
    save(lab_on("2026-02-28", "NIH 2025-07-01 2026-01-31"))
    expect outcome(report) == (0, "")

    // This only changes which days are measured.
    save(lab_on("2026-01-15", nih_all_year))
    expect outcome(report) == (0, "")
  })
}

test "a month that can't be checked is printed, with the reason" with scenarios {
  report = each(reports)
  with_surveys(() => {
    _ = run("close 2026-01 3100")
    printed = run(report).stdout
    start = "grantbill: couldn't check whether 2026-01 is out of date: "
    write_file("s/2026-02-28.json", "")
    damaged = run(report)
    expect damaged.exit_code == 3 and damaged.stdout == printed
    expect damaged.stderr.starts_with("{start}the survey s/2026-02-28.json is damaged")

    for day in ["2025-12-31", "2026-01-31", "2026-02-28"] { remove_file("{day}.json") }
    expect run(report) == CommandResult {
      exit_code: 3,
      stdout: printed,
      stderr: "{start}there's no survey to go by\n",
    }
  })
}

const amend_january = `amend 2026-01 3100 --reason "NIH ended early"`

test "amending keeps the draft as the next revision, and shows each payer's change" with scenarios {
  with_surveys(() => {
    _ = run(close_january)
    expect run(amend_january) == CommandResult {
      stdout: """
        Amended 2026-01: 3,100.00, revision 2.
        Payer           Was       Now     Change
        Grant DOE      0.00  1,050.00   1,050.00
        Grant NIH  1,550.00    250.00  -1,300.00
        Grant NSF  1,550.00  1,550.00       0.00
        Unclaimed      0.00    250.00     250.00
        Total      3,100.00  3,100.00       0.00

        """,
    }

    for report in reports {
      expect run(report) == CommandResult { stdout: as_revision(2, run("{report} --draft").stdout) }
      expect run("{report} --revision 1").stdout
        == as_revision(1, run("{report} --as-of 2026-01-31").stdout)
    }
  })
}

test "an amendment can change the amount, and lists a grant that's gone or pays 0.00"
    with scenarios {
  with_surveys(() => {
    _ = run("close 2026-01 0")
    save(lab_on("2026-02-28", nih_all_year))
    expect run("amend 2026-01 0 --reason days").stdout.lines().has("Grant DOE  0.00  0.00    0.00")
    expect run("amend 2026-01 0.50 --reason price").exit_code == 0
    expect run("amend 2026-01 0.10 --reason refund").stdout == """
      Amended 2026-01: 0.10, revision 4.
      Payer       Was   Now  Change
      Grant NIH  0.25  0.05   -0.20
      Grant NSF  0.25  0.05   -0.20
      Unclaimed  0.00  0.00    0.00
      Total      0.50  0.10   -0.40

      """
    expect run("bill 2026-01 0.50").exit_code == 1
      and run("bill 2026-01 0.50 --revision 3").exit_code == 0
  })
}

test "an amendment needs a closed month, a change, a survey and a sound latest revision"
    with scenarios {
  with_surveys(() => {
    expect_refusal(amend_january, "that month isn't closed")
    _ = run("close 2026-01 3100")
    expect_refusal(amend_january, "that month isn't out of date, and the amount is the same")
    for day in ["2026-01-31", "2026-02-28"] { remove_file("{day}.json") }
    expect_refusal(amend_january, unsurveyed_end)

    save(lab_on("2026-01-31", nih_all_year))
    expect run(amend_january).exit_code == 0
    write_file("s/2026-01.revision-1.json", "")
    expect run("amend 2026-01 1 --reason price").exit_code == 0
    write_file("s/2026-01.revision-3.json", "")
    expect_damage(amend_january)
  })
}

test "a reason is one printable line that isn't blank" with scenarios {
  reason = each("", "  ", "\u{a0}", "a\nb", "a\n", "a\tb", "a\u{1b}[2J", "a\u{2028}b")
  with_surveys(() => {
    _ = run(close_january)
    before = saved_files()
    expect run("amend 2026-01 3100 --reason '{reason}'").exit_code == 2
    expect run("amend 2026-01 3100").exit_code == 2 and saved_files() == before
  })
}

test "whatever fails, a month is amended whole or not at all" with scenarios {
  with_surveys(() => {
    _ = run(close_january)
    check_all_or_nothing("{amend_january} -s s")
  })
}

test "amending takes turns with another amendment, and with a survey" with scenarios {
  with_surveys(() => {
    _ = run(close_january)
    write_file("lab/mice/.grant", "NIH 2025-07-01 2026-01-20")
    other = each(
      amend_january,
      "amend 2026-01 1 --reason price",
      "survey lab --date 2026-01-31 --replace",
    )
    check_concurrent("{amend_january} -s s", "{other} -s s")
  })
}

test "an account has each payer's total, and the revisions that changed it" with scenarios {
  with_surveys(() => {
    _ = run(close_january)
    expect run("account 2025-12 2026-02 --grant NIH") == CommandResult {
      exit_code: 3,
      stdout: """
        Account for 2025-12 to 2026-02
        Not closed: 2025-12, 2026-02
        Out of date: 2026-01

        Grant NIH: 1,550.00
        Month    Revision    Charge  Reason
        2026-01         1  1,550.00  closed

        """,
    }

    _ = run(amend_january)
    expect run("close 2026-02 2800").exit_code == 0
    expect_refusal("close 2026-03 3100", unsurveyed_end)
    expect run("account 2026-01 2026-03") == CommandResult {
      stdout: """
        Account for 2026-01 to 2026-03
        Not closed: 2026-03

        Grant DOE: 2,450.00
        Month    Revision    Charge  Reason
        2026-01         2  1,050.00  NIH ended early
        2026-02         1  1,400.00  closed

        Grant NIH: 250.00
        Month    Revision     Charge  Reason
        2026-01         1   1,550.00  closed
        2026-01         2  -1,300.00  NIH ended early

        Grant NSF: 2,950.00
        Month    Revision    Charge  Reason
        2026-01         1  1,550.00  closed
        2026-02         1  1,400.00  closed

        Unclaimed: 250.00
        Month    Revision  Charge  Reason
        2026-01         2  250.00  NIH ended early

        Total: 5,900.00

        """,
    }
  })
}

test "an account goes by just the months in its range" with scenarios {
  with_surveys(() => {
    _ = run(close_january)
    _ = run("close 2026-02 2800")
    expect run("account 2025-12 2025-12") == CommandResult {
      stdout: "Account for 2025-12 to 2025-12\nNot closed: 2025-12\n\nUnclaimed: 0.00\n\nTotal: 0.00\n",
    }

    expect run("account 2026-02 2026-02").stdout
      .starts_with("Account for 2026-02 to 2026-02\n\nGrant DOE")
    expect_refusal(
      "account 2026-02 2026-12 --grant NIH",
      "that grant was charged nothing in those closed months",
    )
    expect run("account 2026-02 2026-01").exit_code == 2
  })
}

test "an account lists a month that can't be checked as out of date, and says why" with scenarios {
  with_surveys(() => {
    for month in ["2026-02", "2026-01"] { _ = run("close {month} 1") }
    write_file("s/2026-02-28.json", "")
    account = run("account 2026-01 2026-02")
    expect account.exit_code == 3 and account.stderr.count("is damaged") == 2
    expect account.stdout.lines()[1] == "Out of date: 2026-01, 2026-02"
  })
}

test "an account needs every revision of its months, where a bill needs just one" with scenarios {
  with_surveys(() => {
    _ = run(close_january)
    _ = run(amend_january)
    write_file("s/2026-01.revision-1.json", "")
    expect_damage("account 2026-01 2026-02")
    expect run("bill 2026-01 3100").exit_code == 0 and run("account 2026-02 2026-03").exit_code == 0

    remove_file("2026-01.revision-1.json")
    expect_refusal("account 2026-01 2026-02", `"s/2026-01.revision-1.json": no such file or folder`)
    expect_refusal(close_january, "that month is already closed. To change its bill, use amend")
  })
}

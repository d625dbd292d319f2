// Tries --fallback by the real commands, on the example lab with 2 MB of scratch space added.
import server/scenarios { CommandResult }
import ./main
import ./support/commands { failure, run, save }
import ./support/example_lab { lab_on }
import ./support/helpers { locked_branch, set_size, squeezed_lines, survey_of }
import ./surveys { Survey }

fn lab_with_scratch(day: Str, nih_ends: Str = "2026-01-20") -> Survey {
  var survey = lab_on(day, "NIH 2025-07-01 {nih_ends}")
  set_size(edit survey, "scratch", 2_000_000)
  survey
}

fn with_surveys(scene: fn()) {
  scenarios.run(main.main, autostart: false, () => {
    for day in ["2025-12-31", "2026-01-31"] { save(lab_with_scratch(day)) }
    scene()
  })
}

const bill_with_nsf = """
  Storage bill for 2026-01: 3,720.00 for 372.000 MB-days
  Days measured: 1. Days estimated from the nearest survey: 30.

  Days       Nearest survey  Folder      MB
  Jan 1-15   2025-12-31      /lab    12.000
  Jan 16-31  2026-01-31      /lab    12.000

  Payer      Measured  Estimated: no survey  Estimated: unreadable    Charge
  Grant NIH      0.00              1,000.00                   0.00  1,000.00
  Grant NSF     70.00              2,100.00                   0.00  2,170.00
  Unclaimed     50.00                500.00                   0.00    550.00
  Total        120.00              3,600.00                   0.00  3,720.00

  Grant NIH: 1,000.00
  Project  Data         Dates     Days  Mean MB  Share  MB-days  Charge  Basis
  mice     data/genome  Jan 1-20    20    8.000    1/2   80.000  800.00  estimated: no survey
  mice     mice         Jan 1-20    20    1.000    all   20.000  200.00  estimated: no survey

  Grant NSF: 2,170.00
  Project  Data         Dates     Days  Mean MB  Share  MB-days    Charge  Basis
  -        scratch      Jan 31       1    2.000    all    2.000     20.00  measured
  -        scratch      Jan 1-30    30    2.000    all   60.000    600.00  estimated: no survey
  flies    data/genome  Jan 31       1    8.000    1/2    4.000     40.00  measured
  flies    flies        Jan 31       1    1.000    all    1.000     10.00  measured
  flies    data/genome  Jan 1-30    30    8.000    1/2  120.000  1,200.00  estimated: no survey
  flies    flies        Jan 1-30    30    1.000    all   30.000    300.00  estimated: no survey

  Unclaimed: 550.00
  Project  Data         Dates      Days  Mean MB  Share  MB-days  Charge  Basis                 Why
  mice     data/genome  Jan 31        1    8.000    1/2    4.000   40.00  measured              no grant for these days
  mice     mice         Jan 31        1    1.000    all    1.000   10.00  measured              no grant for these days
  mice     data/genome  Jan 21-30    10    8.000    1/2   40.000  400.00  estimated: no survey  no grant for these days
  mice     mice         Jan 21-30    10    1.000    all   10.000  100.00  estimated: no survey  no grant for these days

  """

test "the space that no project uses comes first in the fallback's statement" with scenarios {
  with_surveys(() => {
    expect run("bill 2026-01 3720 --fallback NSF") == CommandResult { stdout: bill_with_nsf }
  })
}

test "the fallback's own statement has that space, and labels what couldn't be read"
    with scenarios {
  with_surveys(() => {
    save(lab_with_scratch("2025-12-31", nih_ends: "2026-06-30"))
    var last = lab_with_scratch("2026-01-31", nih_ends: "2026-06-30")
    last.gaps["scratch"] = locked_branch
    save(last)
    stdout = """
      Storage bill for 2026-01: 3,720.00 for 372.000 MB-days
      Days measured: 1. Days estimated from the nearest survey: 30.

      Days       Nearest survey  Folder      MB
      Jan 1-15   2025-12-31      /lab    12.000
      Jan 16-31  2026-01-31      /lab    12.000

      Grant NIH: 2,170.00
      Project  Data         Dates      Days  Mean MB  Share  MB-days    Charge  Basis
      -        scratch      Jan 1-15     15    2.000    all   30.000    300.00  estimated: no survey
      -        scratch      Jan 16-31    16    2.000    all   32.000    320.00  estimated: unreadable
      mice     data/genome  Jan 31        1    8.000    1/2    4.000     40.00  measured
      mice     mice         Jan 31        1    1.000    all    1.000     10.00  measured
      mice     data/genome  Jan 1-30     30    8.000    1/2  120.000  1,200.00  estimated: no survey
      mice     mice         Jan 1-30     30    1.000    all   30.000    300.00  estimated: no survey

      """
    expect run("bill 2026-01 3720 --fallback NIH --grant NIH") == CommandResult { stdout }
  })
}

test "the daily rows keep their place and their empty project, and name the fallback"
    with scenarios {
  var stdout = "day,grant,project,data,bytes,sharers,basis,survey\n"
  for day in 1..=31 {
    nih = if day <= 20 { "NIH" } else { "" }
    basis = if day == 31 { "measured" } else { "estimated: no survey" }
    survey = if day <= 15 { "2025-12-31" } else { "2026-01-31" }
    for row in [
      "NSF,flies,data/genome,8000000,2",
      "{nih},mice,data/genome,8000000,2",
      "NSF,flies,flies,1000000,1",
      "{nih},mice,mice,1000000,1",
      "NSF,,scratch,2000000,1",
    ] {
      stdout.add("2026-01-{day.zero_pad(2)},{row},{basis},{survey}\n")
    }
  }

  with_surveys(() => {
    expect run("daily 2026-01 --fallback NSF") == CommandResult { stdout }
  })
}

test "after the fallback's last day, the space stays unclaimed" with scenarios {
  with_surveys(() => {
    lines = squeezed_lines(run("bill 2026-01 3720 --fallback NIH").stdout)
      .filter(line => line.starts_with("- ") or line.contains(": 1,"))
    expect lines == [
      "Grant NIH: 1,400.00",
      "- scratch Jan 1-20 20 2.000 all 40.000 400.00 estimated: no survey",
      "Grant NSF: 1,550.00",
      "- scratch Jan 31 1 2.000 all 2.000 20.00 measured no project uses it",
      "- scratch Jan 21-30 10 2.000 all 20.000 200.00 estimated: no survey no project uses it",
    ]
  })
}

const not_billed = failure("that grant pays for nothing in that month")

test "a fallback has to be in the month's bill without the option" with scenarios {
  report = each("bill 2026-01 3720", "bill 2026-01 3720 --grant NSF", "daily 2026-01")
  with_surveys(() => {
    // DOE's dates cover January, but its project has nothing until March.
    save(survey_of("2026-03-31", [("rats", "DOE 2026-01-01 2026-12-31", 1)]))
    for grant in ["NFS", "nsf", "DOE"] { expect run("{report} --fallback {grant}") == not_billed }
    expect run("{report.replace("2026-01", "2026-02")} --fallback NIH") == not_billed
  })
}

test "a fallback asks for a draft, and can't go with a revision" with scenarios {
  report = each("bill 2026-01 3720", "daily 2026-01")
  with_surveys(() => {
    draft = run("{report} --fallback NSF")
    expect run("close 2026-01 1").exit_code == 0
    expect run("{report} --fallback NSF") == draft
    wrong = run("{report} --fallback NSF --revision 1")
    expect wrong.exit_code == 2 and wrong.stderr.contains("--revision can't go with --fallback")
  })
}

test "a month is closed with a fallback, and an amendment without one drops it" with scenarios {
  with_surveys(() => {
    expect run("close 2026-01 3720 --fallback NFS") == not_billed
    expect run("close 2026-01 3720 --fallback NSF")
      == CommandResult { stdout: "Closed 2026-01: 3,720.00, revision 1.\n" }
    expect run("bill 2026-01 3720")
      == CommandResult { stdout: "Closed, revision 1.\n{bill_with_nsf}" }
    expect run("account 2026-01 2026-01") == CommandResult {
      stdout: """
        Account for 2026-01 to 2026-01

        Grant NIH: 1,000.00
        Month    Revision    Charge  Reason
        2026-01         1  1,000.00  closed

        Grant NSF: 2,170.00
        Month    Revision    Charge  Reason
        2026-01         1  2,170.00  closed

        Unclaimed: 550.00
        Month    Revision  Charge  Reason
        2026-01         1  550.00  closed

        Total: 3,720.00

        """,
    }

    expect run(`amend 2026-01 3720 --reason "The department pays for scratch"`) == CommandResult {
      stdout: """
        Amended 2026-01: 3,720.00, revision 2.
        Payer           Was       Now   Change
        Grant NIH  1,000.00  1,000.00     0.00
        Grant NSF  2,170.00  1,550.00  -620.00
        Unclaimed    550.00  1,170.00   620.00
        Total      3,720.00  3,720.00     0.00

        """,
    }

    expect run("bill 2026-01 3720 --fallback NSF") == CommandResult { stdout: bill_with_nsf }
  })
}

const amend = "amend 2026-01 3720 --reason why"

const nothing_to_amend = failure("that month isn't out of date, and the amount is the same")

test "an amendment adds or changes the fallback, and the month is then up to date" with scenarios {
  with_surveys(() => {
    _ = run("close 2026-01 3720")
    plain = run("bill 2026-01 3720 --draft")
    expect run("{amend} --fallback NFS") == not_billed
    for grant in ["NIH", "NSF"] {
      expect run("{amend} --fallback {grant}").exit_code == 0
      expect run("daily 2026-01") == run("daily 2026-01 --fallback {grant}")
      expect run("{amend} --fallback {grant}") == nothing_to_amend
      expect run("bill 2026-01 3720 --draft") == plain
    }
  })
}

test "a fallback that changes no charge and no days is nothing to amend" with scenarios {
  (was, now) =
    each(("", "--fallback NSF"), ("--fallback NSF", ""), ("--fallback NSF", "--fallback NIH"))
  with_surveys(() => {
    _ = run("close 2026-01 0 {was}")
    expect run("amend 2026-01 0 --reason why {now}") == nothing_to_amend
  })
}

test "a correction to the fallback's dates is reported, even if it leaves it none" with scenarios {
  nih_ends = each("2026-01-05", "2025-12-31")
  with_surveys(() => {
    _ = run("close 2026-01 3720 --fallback NIH")
    closed = run("bill 2026-01 3720")
    expect closed.exit_code == 0
    save(lab_with_scratch("2026-02-28", nih_ends))
    expect run("bill 2026-01 3720") == CommandResult {
      exit_code: 3,
      stdout: closed.stdout,
      stderr: "grantbill: 2026-01 is out of date, and needs amend\n",
    }

    expect run("account 2026-01 2026-01").stdout.lines()[1] == "Out of date: 2026-01"
    expect run(amend).exit_code == 0 and run("account 2026-01 2026-01").exit_code == 0
  })
}

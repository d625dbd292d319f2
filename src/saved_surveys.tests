// Bills surveys that are written out as they're saved, so that a change to Survey can't hide a
// change to that form.
import server/scenarios { CommandResult, write_file }
import ./main
import ./support/commands { run }

// Each survey is given as its date and its file's text.
fn expect_bill(surveys: [(Str, Str)], arguments: Str, stdout: Str) {
  scenarios.run(main.main, autostart: false, () => {
    for (day, saved) in surveys { write_file("s/{day}.json", saved) }
    expect run("bill {arguments}") == CommandResult { stdout }
  })
}

test "a saved survey of nothing leaves the whole bill unclaimed" with scenarios {
  saved = `{"date":"2026-01-31","root":"/lab","markers":{},"read_on":{},"links":{},"folders":{},`
    + `"inodes":{},"sizes":{},"linked_files":[],"gaps":{},"devices":{".":1},"project_inodes":{},`
    + `"outside_links":{}}`
  stdout = """
    Storage bill for 2026-01: 3,100.00 for 0.000 kB-days
    Days measured: 1. Days estimated from the nearest survey: 30.

    Days      Nearest survey  Folder     kB
    Jan 1-31  2026-01-31      /lab    0.000

    Payer      Measured  Estimated: no survey  Estimated: unreadable    Charge
    Unclaimed      0.00                  0.00                   0.00  3,100.00
    Total          0.00                  0.00                   0.00  3,100.00

    Unclaimed: 3,100.00
    No data was found, so the whole bill is unclaimed.

    """
  expect_bill([("2026-01-31", saved)], "2026-01 3100", stdout)
}

test "a saved marker's fault is given as the reason that its share is unclaimed" with scenarios {
  saved = `{"date":"2026-01-31","root":"/lab",`
    + `"markers":{"flies":{"terms":[{"grant":"NSF","first":"2025-07-01","last":"2026-12-31"}]},`
    + `"mice":{"terms":[],"fault":"line 1: expected GRANT FIRST-DAY LAST-DAY"}},`
    + `"read_on":{"flies":"2026-01-31","mice":"2026-01-31"},`
    + `"links":{"flies/genome":"data/genome","mice/genome":"data/genome"},`
    + `"folders":{"data/genome":8000000,"flies":1000000,"mice":1000000},`
    + `"inodes":{"data/genome":[31],"flies":[21],"mice":[11]},"sizes":{"data/genome":[8000000],`
    + `"flies":[1000000],"mice":[1000000]},"linked_files":[],"gaps":{},"devices":{".":1},`
    + `"project_inodes":{"flies":20,"mice":10},"outside_links":{}}`
  stdout = """
    Storage bill for 2026-01: 3,100.00 for 310.000 MB-days
    Days measured: 1. Days estimated from the nearest survey: 30.

    Days      Nearest survey  Folder      MB
    Jan 1-31  2026-01-31      /lab    10.000

    Payer      Measured  Estimated: no survey  Estimated: unreadable    Charge
    Grant NSF     50.00              1,500.00                   0.00  1,550.00
    Unclaimed     50.00              1,500.00                   0.00  1,550.00
    Total        100.00              3,000.00                   0.00  3,100.00

    Grant NSF: 1,550.00
    Project  Data         Dates     Days  Mean MB  Share  MB-days    Charge  Basis
    flies    data/genome  Jan 31       1    8.000    1/2    4.000     40.00  measured
    flies    flies        Jan 31       1    1.000    all    1.000     10.00  measured
    flies    data/genome  Jan 1-30    30    8.000    1/2  120.000  1,200.00  estimated: no survey
    flies    flies        Jan 1-30    30    1.000    all   30.000    300.00  estimated: no survey

    Unclaimed: 1,550.00
    Project  Data         Dates     Days  Mean MB  Share  MB-days    Charge  Basis                 Why
    mice     data/genome  Jan 31       1    8.000    1/2    4.000     40.00  measured              the marker is faulty
    mice     mice         Jan 31       1    1.000    all    1.000     10.00  measured              the marker is faulty
    mice     data/genome  Jan 1-30    30    8.000    1/2  120.000  1,200.00  estimated: no survey  the marker is faulty
    mice     mice         Jan 1-30    30    1.000    all   30.000    300.00  estimated: no survey  the marker is faulty

    """
  expect_bill([("2026-01-31", saved)], "2026-01 3100", stdout)
}

test "a saved file with four names counts once, and is listed outside the projects" with scenarios {
  saved = `{"date":"2026-01-31","root":"/lab",`
    + `"markers":{"flies":{"terms":[{"grant":"NSF","first":"2025-07-01","last":"2026-12-31"}]},`
    + `"mice":{"terms":[{"grant":"NIH","first":"2025-07-01","last":"2026-12-31"}]}},`
    + `"read_on":{"flies":"2026-01-31","mice":"2026-01-31"},`
    + `"links":{"flies/genome":"data/genome","mice/genome":"data/genome"},`
    + `"folders":{"data/genome":8000000,"flies":1000000,"mice":1000000},`
    + `"inodes":{"data/genome":[31],"flies":[21],"mice":[11]},"sizes":{"data/genome":[8000000],`
    + `"flies":[1000000],"mice":[1000000]},`
    + `"linked_files":[{"inode":50,"names":["flies/ref","mice/ref","mice/ref-again","shelf/ref"],`
    + `"bytes":2000000,"link_count":4}],"gaps":{},"devices":{".":1},`
    + `"project_inodes":{"flies":20,"mice":10},"outside_links":{}}`
  stdout = """
    Storage bill for 2026-01: 3,720.00 for 372.000 MB-days
    Days measured: 1. Days estimated from the nearest survey: 30.

    Days      Nearest survey  Folder      MB
    Jan 1-31  2026-01-31      /lab    12.000

    Grant NIH: 1,860.00
    Project  Data         Dates     Days  Mean MB  Share  MB-days    Charge  Basis
    mice     data/genome  Jan 31       1    8.000    1/2    4.000     40.00  measured
    mice     mice         Jan 31       1    1.000    all    1.000     10.00  measured
    mice     shelf        Jan 31       1    2.000    1/2    1.000     10.00  measured
    mice     data/genome  Jan 1-30    30    8.000    1/2  120.000  1,200.00  estimated: no survey
    mice     mice         Jan 1-30    30    1.000    all   30.000    300.00  estimated: no survey
    mice     shelf        Jan 1-30    30    2.000    1/2   30.000    300.00  estimated: no survey

    """
  expect_bill([("2026-01-31", saved)], "2026-01 3720 --grant NIH", stdout)
}

test "a leap February's middle day goes by the earlier of two saved surveys" with scenarios {
  first = `{"date":"2024-02-01","root":"/lab",`
    + `"markers":{"flies":{"terms":[{"grant":"NSF","first":"2023-07-01","last":"2024-12-31"}]},`
    + `"mice":{"terms":[{"grant":"NIH","first":"2023-07-01","last":"2024-12-31"}]}},`
    + `"read_on":{"flies":"2024-02-01","mice":"2024-02-01"},`
    + `"links":{"flies/genome":"data/genome","mice/genome":"data/genome"},`
    + `"folders":{"data/genome":8000000000,"flies":1000000000,"mice":1000000000},`
    + `"inodes":{"data/genome":[31],"flies":[21],"mice":[11]},`
    + `"sizes":{"data/genome":[8000000000],"flies":[1000000000],"mice":[1000000000]},`
    + `"linked_files":[],"gaps":{},"devices":{".":1},"project_inodes":{"flies":20,"mice":10},`
    + `"outside_links":{}}`
  last = `{"date":"2024-02-29","root":"/lab",`
    + `"markers":{"flies":{"terms":[{"grant":"NSF","first":"2023-07-01","last":"2024-12-31"}]},`
    + `"mice":{"terms":[{"grant":"NIH","first":"2023-07-01","last":"2024-12-31"}]}},`
    + `"read_on":{"flies":"2024-02-29","mice":"2024-02-29"},`
    + `"links":{"flies/genome":"data/genome","mice/genome":"data/genome"},`
    + `"folders":{"data/genome":8000000000,"flies":1000000000,"mice":3000000000},`
    + `"inodes":{"data/genome":[31],"flies":[21],"mice":[11]},`
    + `"sizes":{"data/genome":[8000000000],"flies":[1000000000],"mice":[3000000000]},`
    + `"linked_files":[],"gaps":{},"devices":{".":1},"project_inodes":{"flies":20,"mice":10},`
    + `"outside_links":{}}`
  stdout = """
    Storage bill for 2024-02: 3,180.00 for 318.000 GB-days
    Days measured: 2. Days estimated from the nearest survey: 27.

    Days       Nearest survey  Folder      GB
    Feb 1-15   2024-02-01      /lab    10.000
    Feb 16-29  2024-02-29      /lab    12.000

    Grant NIH: 1,730.00
    Project  Data         Dates     Days  Mean GB  Share  GB-days    Charge  Basis
    mice     data/genome  Feb 1,29     2    8.000    1/2    8.000     80.00  measured
    mice     mice         Feb 1,29     2    2.000    all    4.000     40.00  measured
    mice     data/genome  Feb 2-28    27    8.000    1/2  108.000  1,080.00  estimated: no survey
    mice     mice         Feb 2-28    27    1.963    all   53.000    530.00  estimated: no survey

    """
  expect_bill([("2024-02-01", first), ("2024-02-29", last)], "2024-02 3180 --grant NIH", stdout)
}

test "an early version's surveys still open, and a locked marker in one corrects nothing"
    with scenarios {
  first = `{"date":"2025-12-31","root":"/lab",`
    + `"markers":{"flies":{"terms":[{"grant":"NSF","first":"2025-07-01","last":"2026-12-31"}]},`
    + `"mice":{"terms":[{"grant":"NIH","first":"2025-07-01","last":"2026-01-20"}]}},`
    + `"links":{"flies/genome":"data/genome","mice/genome":"data/genome"},`
    + `"folders":{"data/genome":8000000,"flies":1000000,"mice":1000000},`
    + `"inodes":{"data/genome":[31],"flies":[21],"mice":[11]},"linked_files":[],"gaps":{}}`
  last = `{"date":"2026-01-31","root":"/lab",`
    + `"markers":{"flies":{"terms":[{"grant":"NSF","first":"2025-07-01","last":"2026-12-31"}]},`
    + `"mice":{"terms":[{"grant":"NIH","first":"2025-07-01","last":"2026-12-31"}]}},`
    + `"links":{"flies/genome":"data/genome","mice/genome":"data/genome"},`
    + `"folders":{"data/genome":8000000,"flies":1000000,"mice":1000000},`
    + `"inodes":{"data/genome":[31],"flies":[21],"mice":[11]},"linked_files":[],`
    + `"gaps":{"mice":{"is_whole_branch":true,"reason":"access is denied"}}}`
  stdout = """
    Storage bill for 2026-01: 3,100.00 for 310.000 MB-days
    Days measured: 1. Days estimated from the nearest survey: 30.

    Days       Nearest survey  Folder      MB
    Jan 1-15   2025-12-31      /lab    10.000
    Jan 16-31  2026-01-31      /lab    10.000

    Grant NIH: 1,000.00
    Project  Data         Dates      Days  Mean MB  Share  MB-days  Charge  Basis
    mice     data/genome  Jan 1-20     20    8.000    1/2   80.000  800.00  estimated: no survey
    mice     mice         Jan 1-15     15    1.000    all   15.000  150.00  estimated: no survey
    mice     mice         Jan 16-20     5    1.000    all    5.000   50.00  estimated: unreadable

    """
  expect_bill([("2025-12-31", first), ("2026-01-31", last)], "2026-01 3100 --grant NIH", stdout)
}

test "a survey with every field is written just as it was read" {
  saved = `{"date":"2026-01-31","root":"/lab",`
    + `"markers":{"a":{"terms":[{"grant":"A","first":"2026-01-01","last":"2026-12-31"}]},`
    + `"b":{"terms":[],"fault":"it can't be read: access is denied"},"c":{"terms":[]}},`
    + `"read_on":{"a":"2026-01-31","c":"2025-12-31"},"links":{"c/x":"data/new"},`
    + `"folders":{"a":3,"c":9},"inodes":{"a":[11,12],"c":[31]},"sizes":{"a":[1,2],"c":[null]},`
    + `"linked_files":[{"inode":13,"names":["a/f"],"bytes":4,"link_count":2}],`
    + `"gaps":{"c":{"is_whole_branch":true,"reason":"access is denied"}},"devices":{".":1},`
    + `"project_inodes":{"a":10,"b":20,"unmarked":40},"project_births":{"a":7,"unmarked":8},`
    + `"outside_links":{"/home/lab":"../lab"},"old_targets":{"c/x":"data/old"}}`
  expect encode(decode(saved)) == saved
}

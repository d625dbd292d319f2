import ./support/helpers { date }

test "a grant pays from its first day to its last, and for no other" {
  marker = parse("\u{feff}# Mice\r\nNIH 2026-01-10 2026-01-20\r\n\n NSF\t2026-01-22  9999-12-31")
  expect marker.fault is none
  expect marker.grant_on(date("2026-01-09")) is none
  expect marker.grant_on(date("2026-01-10")) == "NIH"
  expect marker.grant_on(date("2026-01-20")) == "NIH"
  expect marker.grant_on(date("2026-01-21")) is none
  expect marker.grant_on(date("9999-12-31")) == "NSF"
}

test "a marker with a mistake has no terms, and says where it is" {
  (line, message) = each(
    ("B 2026-02-01", "expected GRANT FIRST-DAY LAST-DAY"),
    ("B\u{1b} 2026-02-01 2026-02-02", "the grant's name can't be printed"),
    ("B 2026-02-01 2026-02-30", "expected a real date, written as YYYY-MM-DD"),
    ("B soon 2026-02-01", "expected a real date, written as YYYY-MM-DD"),
    ("B 2026-02-02 2026-02-01", "the last day is before the first"),
    ("B 2026-01-31 2026-02-01", "another grant already pays for some of these days"),
    ("B 2025-01-01 2026-01-01", "another grant already pays for some of these days"),
  )
  expect parse("A 2026-01-01 2026-01-31\n{line}") == Marker { fault: "line 2: {message}" }
}

expect parse([0xff]) == Marker { fault: "it isn't UTF-8 text" }
expect parse("") == Marker {}
expect parse("").was_read() and parse("A").was_read() and not unreadable("denied").was_read()
expect parse("A 2026-01-01 2026-01-31\nA 2026-01-15 2026-02-15").fault is none

test "a grant that is cut short stops paying" {
  marker = parse("A 2026-01-01 2026-12-31").revised_by(parse("A 2026-01-01 2026-01-15"))
  expect marker.grant_on(date("2026-01-15")) == "A"
  expect marker.grant_on(date("2026-01-16")) is none
}

test "a replaced grant keeps the days that its successor doesn't take" {
  marker = parse("A 2026-01-01 2026-01-20").revised_by(parse("B 2026-01-16 2026-12-31"))
  expect marker.grant_on(date("2026-01-15")) == "A"
  expect marker.grant_on(date("2026-01-16")) == "B"
}

test "a mended marker is no longer faulty" {
  mended = parse("A 2026-01-01 2026-01-20")
  expect parse("A").revised_by(mended) == mended
  expect mended.revised_by(parse("A")) == mended
}

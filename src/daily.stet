// The figures behind a bill, as CSV that an auditor can add up: a row for each share on each day.
import csv
import printf
import ./timeline { Timeline }

pub fn write<E>(timeline: Timeline, add: fn(Str) fails E) {
  var writer = csv.Writer.for_people(',', line_ending: :lf)
  writer.write_row(["day", "grant", "project", "data", "bytes", "sharers", "basis", "survey"])
  for day in timeline.days() {
    surveyed = timeline.source_of(day).date
    for held in timeline.usage_on(day) {
      share = held.share
      writer.write_row([
        "{day}",
        share.payer.grant_name() else "",
        printf.replace_control_chars(share.project else ""),
        printf.replace_control_chars(share.place),
        "{held.bytes}",
        "{share.sharers}",
        share.basis.label,
        "{surveyed}",
      ])
    }

    add(writer.take_text())
  }
}

pub fn text(timeline: Timeline) -> Text {
  var whole = ""
  write(timeline, rows => whole.add(rows))
  whole
}

// The agreed hours as an iCalendar file (RFC 5545), with an event that repeats weekly for each
// span.
import browser
import ../../share/week { Span, spans, start_in_week_of }
import ./schedule { Commitment }

pub fn of(commitments: [Commitment], now: Moment) -> File {
  var lines: List<Text> = ["BEGIN:VCALENDAR", "VERSION:2.0", "PRODID:-//Upstairs Downstairs//EN"]
  for commitment in commitments {
    for span in spans(commitment.hours) { lines.append(event_lines(commitment, span, now)) }
  }

  lines.push("END:VCALENDAR")
  File(["{lines.join("\r\n")}\r\n"], "quiet-hours.ics")
}

// Seoul has no daylight saving, so an event that repeats in UTC stays at the same local time.
fn event_lines(commitment: Commitment, span: Span, now: Moment) -> List<Text> {
  first = span.day.at(span.from)
  start = start_in_week_of(now, first)
  [
    "BEGIN:VEVENT",
    "UID:{commitment.neighbor}-{commitment.part.name}-{first}@upstairs-downstairs",
    "DTSTAMP:{stamp(now)}",
    "DTSTART:{stamp(start)}",
    "DURATION:PT{span.to - span.from}H",
    "RRULE:FREQ=WEEKLY",
    "SUMMARY:{commitment.caption().replace(",", "\\,")}",
    "END:VEVENT",
  ]
}

// Writes a moment as in 20270306T230000Z.
fn stamp(moment: Moment) -> Text {
  "{"{moment}".first_bytes(19).replace("-", "").replace(":", "")}Z"
}

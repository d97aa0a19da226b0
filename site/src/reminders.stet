// The deadlines as an iCalendar file (RFC 5545), since a page that's closed can't remind anyone.
import time
import ./rules/calendar { date_of }

// `uid` stays the same for a deadline, so that importing it again doesn't repeat it.
pub data Reminder { uid: Text, day: Int, title: Text, detail: Text }

const max_line_bytes = 75

pub fn calendar_file(reminders: [Reminder], today: Int) -> Text {
  lines: List<Text> = ["BEGIN:VCALENDAR", "VERSION:2.0", "PRODID:-//Seat Log//EN"]
  events = reminders.flat_map(reminder => event_lines(reminder, today))
  (lines + events + ["END:VCALENDAR"]).map(line => "{fold(line)}\r\n").join("")
}

fn event_lines(reminder: Reminder, today: Int) -> List<Text> {
  [
    "BEGIN:VEVENT",
    "UID:{escape(reminder.uid)}",
    "DTSTAMP:{compact(today)}T000000Z",
    "DTSTART;VALUE=DATE:{compact(reminder.day)}",
    "SUMMARY:{escape(reminder.title)}",
    "DESCRIPTION:{escape(reminder.detail)}",
    "BEGIN:VALARM",
    "ACTION:DISPLAY",
    "DESCRIPTION:{escape(reminder.title)}",
    "TRIGGER:-P3D",
    "END:VALARM",
    "END:VEVENT",
  ]
}

fn compact(day: time.DayNumber) -> Text { "{date_of(day)}".replace("-", "") }

fn escape(text: Str) -> Text {
  text
    .replace(`\`, `\\`)
    .replace(";", `\;`)
    .replace(",", `\,`)
    .replace("\r", "")
    .replace("\n", `\n`)
}

// A long line goes on after a line break and a space.
fn fold(line: Str) -> Text {
  head = line.first_bytes(max_line_bytes)
  rest = line.strip_prefix(head) else ""
  if rest.is_empty() { head } else { "{head}\r\n{fold(" {rest}")}" }
}

expect escape("a,b;c\\d\ne") == `a\,b\;c\\d\ne`

test "a folded line is short, and unfolds to what it was" (word: Text) {
  line = escape("é{word}").repeat(40)
  expect fold(line).replace("\r\n ", "") == line
  expect fold(line).split_text("\r\n").all(part => part.size <= max_line_bytes)
}

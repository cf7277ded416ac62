// Writes all-day events as an iCalendar file (RFC 5545), which any calendar app can open.
import time { Date }

pub data Event { id: Text, day: Date, title: Text }

pub fn write(events: [Event], now: Moment) -> Text {
  var lines: List<Text> = ["BEGIN:VCALENDAR", "VERSION:2.0", "PRODID:-//School's Closed Again//EN"]
  for event in events {
    lines.append([
      "BEGIN:VEVENT",
      "UID:{event.id}",
      "DTSTAMP:{compact(time.format(now).first_bytes(19))}Z",  // in whole seconds
      "DTSTART;VALUE=DATE:{compact("{event.day}")}",
      "SUMMARY:{escaped(event.title)}",
      "END:VEVENT",
    ])
  }

  lines.push("END:VCALENDAR")
  lines.map(folded).join("")
}

fn compact(timestamp: Str) -> Text { timestamp.replace("-", "").replace(":", "") }

fn escaped(text: Str) -> Text {
  one_line = text.replace("\r", "").replace("\n", " ")
  one_line.replace("\\", "\\\\").replace(";", "\\;").replace(",", "\\,")
}

// A line can have 75 bytes, and goes on in the next after a space.
fn folded(line: Str) -> Text {
  var out = "", width = 0
  for char in line.chars {
    size = "{char}".size
    if width + size > 75 {
      out.add("\r\n ")
      width = 1
    }

    out.push_char(char)
    width += size
  }

  "{out}\r\n"
}

expect escaped("Lee, Kim; A\\B\r\nEND") == "Lee\\, Kim\\; A\\\\B END"
expect folded("é".repeat(40)) == "{"é".repeat(37)}\r\n {"é".repeat(3)}\r\n"

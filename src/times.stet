// Reads and shows times.
import zone { Zone }

pub table BadTime | message: Str {
  malformed       | "isn't a date and time such as 2026-03-02 09:30"
  shown_twice     | "happened twice as the clocks went back, so it needs an offset such as +01:00"
  skipped         | "never happened, since the clocks went forward"
}

// A time with no offset is read in `local`.
pub fn parse(text: Str, local: Zone) -> Moment {
  // A date alone would be read as midnight, which would bring "by Friday" forward by a whole day.
  if text.get("YYYY-MM-DD HH".size) != ':' { fail BadTime.malformed }

  parsed = zone.parse_iso8601(text) else fail BadTime.malformed
  match parsed.moment_in(local) {
    :unique(at) => at
    :ambiguous(_, _) => fail BadTime.shown_twice
    :skipped(_, _) => fail BadTime.skipped
  }
}

// Returns true for a time with no seconds whose negative offset, read as a time of day, is later
// than it, as in 14:00-16:00.
pub fn looks_like_window(text: Str) -> Bool {
  has_seconds = text.get("YYYY-MM-DD HH:MM".size) == ':'
  not has_seconds
    and zone.parse_iso8601(text) is some(parsed)
    and parsed.offset is some(seconds)
    and -seconds * 1000 > parsed.local_time().time.ms_since_midnight()
}

pub fn show(at: Moment, local: Zone) -> Text { local.format("%F %H:%M", at) }

// Reads and shows times.
import zone { Zone }

pub table BadTime | message: Str {
  malformed       | "isn't a date and time such as 2026-03-02 09:30"
  shown_twice     | "happened twice as the clocks went back, so it needs an offset such as +01:00"
  skipped         | "never happened, since the clocks went forward"
}

// A time with no offset is read in `local`.
pub fn parse(text: Str, local: Zone) -> Moment {
  // A date alone would be read as midnight, which would bring "by Friday" forward by a whole day.
  if text.get("YYYY-MM-DD HH".size) != ':' { fail BadTime.malformed }

  parsed = zone.parse_iso8601(text) else fail BadTime.malformed
  match parsed.moment_in(local) {
    :unique(at) => at
    :ambiguous(_, _) => fail BadTime.shown_twice
    :skipped(_, _) => fail BadTime.skipped
  }
}

pub fn show(at: Moment, local: Zone) -> Text { local.format("%F %H:%M", at) }

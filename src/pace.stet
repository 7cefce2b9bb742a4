// How fast a viewer can read.

const max_seconds = 600
const max_lines_per_second = 100

// At most `lines` lines in any `seconds` seconds.
pub type Pace { pub readonly lines: Int, pub readonly seconds: Int }
  where 1 <= seconds <= max_seconds and 1 <= lines <= max_lines_per_second * seconds

pub fn Pace.new(lines: Int, seconds: Int) -> Pace? {
  if not (1 <= seconds <= max_seconds and 1 <= lines <= max_lines_per_second * seconds) {
    return none
  }

  Pace { lines, seconds }
}

pub fn Pace.period(self) -> Duration { @seconds * 1s }

// The time from one line to the next. Spreading lines evenly is easier to read than a burst and a
// silence, and doesn't spend a whole period on whoever spoke first.
pub fn Pace.gap(self) -> Duration {
  // A period's lines fill it, with less than a microsecond each to spare.
  claim @seconds * 1_000_000 <= result.micros() * @lines < @seconds * 1_000_000 + @lines

  (@seconds * 1_000_000).ceil_div(@lines) * 1us
}

// Recognizes timestamps and durations, which differ between any two runs and so are masked.
import time

const digits = ascii_set("0123456789")

// In a pattern, `d` is a digit, `M` is a month's name, `W` is a weekday's, and the rest is literal.
const full_dates: List<Text> = [
  "dddd-dd-dd", "dddd/dd/dd", "dd/dd/dddd", "dd/M/dddd", "dd-M-dddd", "dd M dddd", "W, dd M dddd",
  "M d, dddd", "M dd, dddd", "d/d/dddd", "d/dd/dddd", "dd/d/dddd",
]

// These are too short to be taken for dates unless a time of day follows.
const short_dates: List<Text> = ["W M dd", "W M  d", "M dd", "M  d", "M d", "dd-dd"]
const clocks: List<Text> = ["dd:dd:dd", "d:dd:dd"]
const compact_stamps: List<Text> = ["dddddddddddddd", "dddd-dd-dd_dd-dd-dd"]
const exponents: List<Text> = ["ed", "e+d", "e-d", "Ed", "E+d", "E-d"]
const zones: List<Text> = ["Z", "+dd:dd", "-dd:dd", "+dddd", "-dddd", " +dddd", " -dddd"]

const months = Set.of("Jan Feb Mar Apr May Jun Jul Aug Sep Oct Nov Dec".words().list())
const weekdays = Set.of("Mon Tue Wed Thu Fri Sat Sun".words().list())
const halves_of_day = Set.of("AM PM am pm".words().list())

const zone_names =
  Set.of("UTC GMT BST CET CEST EET EEST IST JST EST EDT CST CDT MST MDT PST PDT".words().list())

const letters = ascii_set_where(c => c is 'a'..='z' | 'A'..='Z')
const units: List<Text> = ["ns", "us", "µs", "ms", "s", "sec", "secs", "seconds", "millis"]

// A number in a field of this name says when the line was written.
pub fn is_time_field(name: Str) -> Bool {
  name.lower_ascii() is "ts" | "time" | "timestamp" | "uptime"
}

// Returns where the timestamp or duration that starts at `at` ends, if one starts there.
pub fn time_end(line: Str, at: Int) -> Int? {
  first = try line.get(at)
  if first is not ('0'..='9' | 'A'..='Z') { return none }
  end = try (stamp_end(line, at) else epoch_end(line, at) else duration_end(line, at))
  if is_alphanumeric_at(line, end) { none } else { end }
}

// glog starts a line with its level's letter, and then the date with no space, as in "I0108".
pub fn glog_time_end(line: Str) -> Int? {
  if line.get(0) is not some('I' | 'W' | 'E' | 'F') { return none }
  clock_end(line, try any_pattern_end(line, 1, ["dddd ", "dddddddd "]))
}

// Whether the time from `start` up to `end` is a date that has no time of day, even one that's too
// short to be masked, as in "2027-01-08 at 9:15".
pub fn is_date(line: Str, start: Int, end: Int) -> Bool {
  if any_pattern_end(line, start, full_dates) != end { return false }
  hour = any_pattern_end(line, end, [" at ", ", ", " ", ":"]) else return true
  after = any_pattern_end(line, hour, ["dd", "d"]) else return true
  is_half = next_word_end(line, after, halves_of_day) is not none
    or halves_of_day.has(line[after..line.bytes.skip(after, letters)])
  pattern_end(line, after, ":dd") is none and not is_half
}

// Returns where a number that may have a fraction ends.
pub fn decimal_end(line: Str, at: Int) -> Int {
  end = line.bytes.skip(at, digits)
  if end > at and pattern_end(line, end, ".d") is not none {
    line.bytes.skip(end + 1, digits)
  } else {
    end
  }
}

// Where a number such as "1.8e+09" ends, if it has an exponent.
pub fn exponent_end(line: Str, at: Int) -> Int? {
  mark = decimal_end(line, at)
  if mark == at { return none }
  end = line.bytes.skip(try any_pattern_end(line, mark, exponents), digits)
  if is_alphanumeric_at(line, end) { none } else { end }
}

// A time such as "20270108091502" or "2027-01-08_09-15-02" may also stand in a name.
pub fn is_compact(text: Str) -> Bool { any_pattern_end(text, 0, compact_stamps) is not none }

// One that goes on after a hyphen, as "20270108091502-7" does, is an identifier.
fn compact_end(line: Str, at: Int) -> Int? {
  seconds_end = try any_pattern_end(line, at, compact_stamps)
  if line[at + 4] != '-' and not spells_moment(line[at..seconds_end]) { return none }
  end = after_seconds(line, seconds_end)
  if line.get(end) == '-' and is_alphanumeric_at(line, end + 1) { none } else { end }
}

fn spells_moment(text: Str) -> Bool {
  "19" <= text[..2] <= "29"
    and time.Date.parse("{text[..4]}-{text[4..6]}-{text[6..8]}") is not none
    and text[8..10] < "24"
    and text[10..12] < "60"
    and text[12..] <= "60"
}

fn stamp_end(line: Str, at: Int) -> Int? {
  if compact_end(line, at) is some(end) { return end }
  if any_pattern_end(line, at, full_dates) is some(end) { return clock_after(line, end) else end }
  if any_pattern_end(line, at, short_dates) is some(end) { return clock_after(line, end) }
  if pattern_end(line, at, "ddddddddTdddddd") is some(end) { return after_seconds(line, end) }
  clock_end(line, at)
}

fn clock_after(line: Str, date_end: Int) -> Int? {
  if line.get(date_end) is some(' ' | 'T' | ':') { clock_end(line, date_end + 1) } else { none }
}

fn clock_end(line: Str, at: Int) -> Int? {
  after_seconds(line, try any_pattern_end(line, at, clocks))
}

// A fraction, "AM" or "PM", and a zone may each follow.
fn after_seconds(line: Str, at: Int) -> Int {
  var end = at
  if any_pattern_end(line, end, [".d", ",d"]) is not none { end = line.bytes.skip(end + 1, digits) }
  end = next_word_end(line, end, halves_of_day) else end
  any_pattern_end(line, end, zones) else next_word_end(line, end, zone_names) else end
}

fn next_word_end(line: Str, at: Int, words: Set<Str>) -> Int? {
  if line.get(at) != ' ' { return none }
  end = line.bytes.skip(at + 1, letters)
  if words.has(line[at + 1..end]) and not is_alphanumeric_at(line, end) { end } else { none }
}

// Seconds, or thousandths or less of them, since 1970. Those from 2017 to 2033 start with 15 to 19.
fn epoch_end(line: Str, at: Int) -> Int? {
  size = line.bytes.skip(at, digits) - at
  is_epoch = size is 10 | 13 | 16 | 19 and line[at] == '1' and line[at + 1] >= '5'
  if is_epoch { decimal_end(line, at) } else { none }
}

// Hours and minutes may come first, as in "1h2m3.5s".
fn duration_end(line: Str, start: Int) -> Int? {
  var at = start
  for unit in ["hd", "md"] {
    after = line.bytes.skip(at, digits)
    if after > at and pattern_end(line, after, unit) is not none { at = after + 1 }
  }

  end = decimal_end(line, at)
  if end == at { return none }
  unit_start = if line.get(end) == ' ' { end + 1 } else { end }
  for unit in units {
    unit_end = unit_start + unit.size
    if line.slice(unit_start, unit_end) == unit and not is_alphanumeric_at(line, unit_end) {
      return unit_end
    }
  }

  none
}

pub fn is_alphanumeric_at(line: Str, at: Int) -> Bool {
  line.get(at) is some('0'..='9' | 'a'..='z' | 'A'..='Z' | '_')
}

fn any_pattern_end(line: Str, at: Int, patterns: [Text]) -> Int? {
  for pattern in patterns {
    if pattern_end(line, at, pattern) is some(end) { return end }
  }

  none
}

fn pattern_end(line: Str, start: Int, pattern: Str) -> Int? {
  var at = start
  for wanted in pattern.bytes {
    found = try line.get(at)
    fits = match wanted {
      'd' => found.is_digit()
      'M' => months.has(try line.slice(at, at + 3))
      'W' => weekdays.has(try line.slice(at, at + 3))
      else => found == wanted
    }

    if not fits { return none }
    at += if wanted is 'M' | 'W' { 3 } else { 1 }
  }

  at
}

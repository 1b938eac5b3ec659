// Tells what a word could be from its form alone, whatever stands around it. The words are in lower
// case.
import ./levels { usual_levels }
import ./vocabulary { non_names, nouns }

// A path, a URL, a data file, an address, an object such as "Pool@1b6d", or a key such as "row:7".
pub fn names_itself(text: Str) -> Bool {
  if is_path(text) { return true }

  // A short hexadecimal number is more likely a flag or a code than an address.
  if text.strip_prefix("0x") is some(digits) { return digits.size >= 4 }
  if text.cut('@') is (_, some(hash)) { return hash.size >= 4 and hash.bytes.all(is_hex_digit) }
  (kind, some(name)) = text.cut(':') else return false
  is_kind = kind.trim_prefix("\{").bytes.all(c => c is 'a'..='z' | '_')
    and not vocabulary.bystanders.has(kind)
    and not usual_levels.has(kind)
    and not name.starts_with(":")
  is_kind
    and not non_names.has(name)
    and (nouns.has(kind)
      or (has_digit(name) and not is_number(name.trim_prefix("\{").trim_suffix("}"))))
}

pub fn is_path(text: Str) -> Bool {
  is_rooted(text) or is_data_file(text) or (text.cut('?') is (url, some(_)) and is_data_file(url))
}

// A URL, or a path that says where it starts.
pub fn is_rooted(text: Str) -> Bool {
  if ["/", "./", "../", "~/"].any(start => text.starts_with(start)) { return text.size > 2 }
  text.contains("://") or text.contains(":\\")
}

pub fn is_data_file(text: Str) -> Bool {
  text.cut_last('.') is (_, some(ending)) and vocabulary.data_endings.has(ending)
}

pub fn is_source_file(text: Str) -> Bool {
  (file, _) = text.cut(':')
  file.cut_last('.') is (_, some(ending)) and vocabulary.source_endings.has(ending)
}

// Tells "cache: warming up" from `cache=prices`, by the "-ing" or "-ed" that a name seldom has.
pub fn is_inflected(word: Str) -> Bool { ["ed", "ing", "ly"].any(ending => word.ends_with(ending)) }

pub fn has_digit(text: Str) -> Bool { text.bytes.any(c => c.is_digit()) }
pub fn is_number(text: Str) -> Bool { text.bytes.all(c => c is '0'..='9' | '.' | '-' | '#') }
fn is_hex_digit(byte: u8) -> Bool { byte is '0'..='9' | 'a'..='f' }

// As "2d", "3hrs", "1d4h" and "PT5S" are.
pub fn is_duration(word: Str) -> Bool {
  text = word.trim_prefix("pt")
  units = text.bytes.map(c => if c is '0'..='9' | '.' { ' ' } else { c }).utf8_lossy()
  text.get(0)?.is_digit() == true
    and units.words()
      .list()
      .all(unit => vocabulary.time_units.has(unit) or unit is "d" | "h" | "m" | "s" | "w")
}

// As "request", "req-81", "trace_id" and "traceId" do.
pub fn speaks_of_request(word: Str) -> Bool {
  letters = word[..word.bytes.find_where(c => c is not 'a'..='z') else word.size]
  vocabulary.request_words.has(letters.trim_suffix("id"))
}

// As "thread", "goroutine", "worker-3" and "MainThread" do.
pub fn speaks_of_thread(word: Str) -> Bool {
  word.contains("thread") or word.contains("worker") or is_thread_field(word.cut('-').0)
}

pub fn is_thread_field(word: Str) -> Bool { vocabulary.thread_fields.has(word) }

pub fn is_t_number(word: Str) -> Bool { word.strip_prefix("t")?.parse_digits(10) is not none }

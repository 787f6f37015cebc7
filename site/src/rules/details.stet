// Recognizes the details that masks hide. Each function is given a position in a message, and
// returns where the detail that starts there ends, or none if there isn't one.

const digits = ascii_set("0123456789")
const hex_digits = ascii_set("0123456789abcdefABCDEF")
const letters = ascii_set_where(c => c is 'a'..='z' | 'A'..='Z')
const word_bytes = ascii_set_where(c => c is 'a'..='z' | 'A'..='Z' | '0'..='9')
const path_enders = ascii_set(" \t\n'\"`,;:)]")

const weekdays: List<Text> = ["Mon", "Tue", "Wed", "Thu", "Fri", "Sat", "Sun"]

const months: List<Text> = [
  "Jan", "Feb", "Mar", "Apr", "May", "Jun", "Jul", "Aug", "Sep", "Oct", "Nov", "Dec",
]

// Not just any capitals will do, since "ERR 2013" isn't a zone and a year.
const zone_names: List<Text> = [
  "WET", "WEST", "BST", "CET", "CEST", "EET", "EEST", "MSK", "IST", "JST", "KST", "AEST", "AEDT",
  "EST", "EDT", "CST", "CDT", "MST", "MDT", "PST", "PDT",
]

const code_words: List<Text> = ["err", "error", "errno", "code"]

const time_units: List<Text> = [
  "ns", "us", "ms", "s", "sec", "secs", "min", "mins", "millisecond", "milliseconds", "second",
  "seconds", "minute", "minutes",
]

const source_endings: List<Text> = [
  ".c:", ".cc:", ".cpp:", ".cs:", ".go:", ".java:", ".js:", ".jsx:", ".kt:", ".mjs:", ".php:",
  ".py:", ".rb:", ".rs:", ".swift:", ".ts:", ".tsx:",
]

pub fn is_in_word(text: [u8], at: Int) -> Bool {
  text.get(at) is some(byte) and word_bytes.has(byte)
}

// Matches the first of several shapes that fits.
fn shape(text: [u8], at: Int, shapes: [Str]) -> Int? {
  for each in shapes {
    if one_shape(text, at, each) is some(end) { return end }
  }

  none
}

// In a shape, 9 is a digit, # is one or more, and x is a hex digit. B is a month and W a weekday.
fn one_shape(text: [u8], start: Int, signs: [u8]) -> Int? {
  var at = start
  for sign in signs {
    byte = try text.get(at)
    at = match sign {
      '9' if digits.has(byte) => at + 1
      '#' if digits.has(byte) => text.skip(at, digits)
      'x' if hex_digits.has(byte) => at + 1
      'B' if months.any(name => text[at..].starts_with(name)) => at + 3
      'W' if weekdays.any(name => text[at..].starts_with(name)) => at + 3
      '#' | 'x' | 'B' | 'W' => return none
      else => if byte == sign { at + 1 } else { return none }
    }
  }

  at
}

// A shape that doesn't stop in the middle of a word.
fn whole_shape(text: [u8], at: Int, shapes: [Str]) -> Int? {
  end = try shape(text, at, shapes)
  if is_in_word(text, end) { none } else { end }
}

pub fn timestamp(text: [u8], at: Int) -> Int? {
  // With no time after it, 10.11.2024 may be a version.
  if shape(text, at, ["#.#.9999"]) is some(dotted_end) { return time_after_date(text, dotted_end) }

  date_end = date(text, at) else return time_of_day(text, at) else epoch_milliseconds(text, at)
  end = time_after_date(text, date_end) else return date_end
  has_year_last = shape(text, at, ["W B #"]) == date_end
  if has_year_last { year_after_time(text, end) else end } else { end }
}

fn date(text: [u8], at: Int) -> Int? {
  start = shape(text, at, ["W, ", "W "]) else at
  shape(text, start, [
    "9999-99-99", "9999/99/99", "#/#/9999", "# B 9999", "B #, 9999", "B # 9999", "B #",
  ])
}

fn time_of_day(text: [u8], at: Int) -> Int? {
  time_with_zone(text, try shape(text, at, ["#:99:99.#", "#:99:99,999", "#:99:99"]))
}

// Only here does a time need no seconds, since 10:42 by itself may be a score or a position.
fn time_after_date(text: [u8], date_end: Int) -> Int? {
  start = try shape(text, date_end, ["T", " ", ", "])
  time_of_day(text, start) else time_with_zone(text, try shape(text, start, ["#:99"]))
}

fn time_with_zone(text: [u8], time_end: Int) -> Int? {
  whole_shape(text, time_end, [
    "Z", "+99:99", "-99:99", "+9999", "-9999", " UTC", " GMT", " AM", " PM",
  ]) else if is_in_word(text, time_end) { none } else { time_end }
}

// The end of "Fri Dec 18 09:15:02 CET 2026".
fn year_after_time(text: [u8], time_end: Int) -> Int? {
  start = try shape(text, time_end, [" "])
  word_end = text.skip(start, letters)
  is_zone = zone_names.any(name => name.bytes == text[start..word_end])
  at = if is_zone { word_end } else { shape(text, start, ["+9999", "-9999"]) else time_end }
  if not [" 19", " 20"].any(century => text[at..].starts_with(century)) { return none }
  whole_shape(text, at, [" 9999"])
}

fn epoch_milliseconds(text: [u8], at: Int) -> Int? { shape(text, at, ["1999999999999"]) }

pub fn id(text: [u8], at: Int) -> Int? {
  if shape(text, at, ["xxxxxxxx-xxxx-xxxx-xxxx-xxxxxxxxxxxx"]) is some(end) { return end }
  word = text[at..text.skip(at, word_bytes)]
  is_id = if word.all(byte => digits.has(byte)) {
    word.size >= 4
      and ["#", "_", " id ", " pid ", "id=", " id: "].any(
        lead => text[..at].ends_with_no_case_ascii(lead)
      )
      and not follows_code_word(text, at)
  } else if word.starts_with("0x") {
    // One of up to eight digits is likelier to be an error code than a place in memory.
    word.size > 10 and not follows_code_word(text, at)
  } else {
    is_code = word.size == 8 and is_hash(word) and follows_code_word(text, at)
    word.size >= 7 and (is_hash(word) or is_jumble(word)) and not is_code
  }

  if is_id { at + word.size } else { none }
}

// The number in "ERR_1045", "error #1045" or "exitCode=C0000005" says which error it is.
fn follows_code_word(text: [u8], at: Int) -> Bool {
  last = text[..at].find_last_where(starts_letter_or_digit) else return false
  lead = text[..=last]
  code_words.any(
    word => lead.ends_with_no_case_ascii(word) and starts_word(lead, lead.size - word.size)
  )
}

fn starts_word(text: [u8], at: Int) -> Bool {
  not is_in_word(text, at - 1) or (text[at - 1] is 'a'..='z' and text[at] is 'A'..='Z')
}

// In UTF-8, dashes, curly quotes and most other signs start with C2 or E2.
fn starts_letter_or_digit(byte: u8) -> Bool {
  word_bytes.has(byte) or (byte > 0xc2 and byte != 0xe2)
}

fn is_hash(word: [u8]) -> Bool {
  word.all(byte => hex_digits.has(byte)) and word.any(byte => digits.has(byte))
}

// A random token keeps going back and forth between letters and digits, as "Base64Error" doesn't.
fn is_jumble(word: [u8]) -> Bool { word.chunks_by(byte => digits.has(byte)).size >= 6 }

// A port of five digits was probably picked at random, but a shorter one says which service it is.
pub fn address(text: [u8], at: Int) -> Int? {
  shape(text, at, ["#.#.#.#:99999", "#.#.#.#", "localhost:99999", "[::1]:99999", "::1:99999"])
}

pub fn duration(text: [u8], at: Int) -> Int? {
  if shape(text, at, ["#m#.#s", "#m#s"]) is some(end) { return end }
  number_end = try number(text, at)
  unit_start = shape(text, number_end, [" "]) else number_end
  end = text.skip(unit_start, letters)
  if time_units.any(unit => unit.bytes == text[unit_start..end]) { end } else { none }
}

pub fn temp_path(text: [u8], at: Int) -> Int? {
  inside = try shape(text, at, ["/tmp/", "/var/tmp/", "/var/folders/", "/private/var/", `Temp\`])
  inside + text[inside..].find_in_or_end(path_enders)
}

pub fn line_number(text: [u8], at: Int) -> Int? {
  end = try shape(text, at, ["#:#", "#"])
  lead = text[..at]
  if lead.ends_with(" line ") or source_endings.any(ending => lead.ends_with(ending)) {
    end
  } else {
    none
  }
}

pub fn number(text: [u8], at: Int) -> Int? { shape(text, at, ["#.#", "#"]) }

pub fn quotation(text: [u8], at: Int) -> Int? {
  if text[at] is not '"' | '\'' | '`' { return none }
  at + 2 + (try text[at + 1..].find(text[at]))
}

// Decides from the text on either side of a location whether it's that location, or only part of
// some other path. The text has been unescaped and turned into UTF-8.

// In a binary file, what looks like more of a name may be a length or the next field. So two of
// these depend on the kind of file, which isn't known until its end, and in text mean another path.
pub table Certainty  | is_doubtful: Bool | counts_in_text: Bool {
  sure               | false             | true
  doubtful           | true              | true
  sure_if_binary     | false             | false
  doubtful_if_binary | true              | false
  other_path         | false             | false
}

pub fn combine(start: Certainty, end: Certainty) -> Certainty {
  claim (result is :other_path) == (start is :other_path or end is :other_path)
  claim (result is :sure) == (start is :sure and end is :sure)
  claim (result is :sure | :doubtful) == (start is :sure | :doubtful and end is :sure | :doubtful)

  if start is :other_path or end is :other_path { return :other_path }
  match (start.is_doubtful or end.is_doubtful, start.counts_in_text and end.counts_in_text) {
    (false, true) => :sure
    (true, true) => :doubtful
    (false, false) => :sure_if_binary
    (true, false) => :doubtful_if_binary
  }
}

// `delimiter` is the byte just before the location, as in sed's s@/opt/app@/srv/app@.
pub fn judge_end(after: [u8], delimiter: u8?) -> Certainty {
  claim if is_clear_end(after) { result is :sure }

  // /opt/app2, /opt/app-old, /opt/app.bak and /opt/appé are never blamed.
  claim if goes_on_as_name(after) { result is :other_path }

  // No other ASCII character hides a location.
  claim if after.size >= 1 and after[0] < 0x80 and not is_name_ascii(after[0]) {
    result is :sure | :doubtful
  }

  claim never panics
  claim terminates

  next = after.first() else return :sure
  match next {
    '.' => if is_full_stop(after) { :doubtful } else { :other_path }
    '@' => if delimiter == '@' { :sure } else { :doubtful }
    ' ' => if may_be_second_word(after[1..]) { :doubtful } else { :sure }
    '$' | '%' | '*' | '#' | '(' | '[' | '{' => :doubtful
    0x80..=0xff => match after.decode_char(0) {
      some((char, _)) if is_punctuation(char) or after.starts_with(byte_order_mark) => :doubtful
      some(_) => :other_path
      none => :doubtful_if_binary
    }
    else => if is_name_byte(next) { :other_path } else { :sure }
  }
}

// These always end the folder's name.
pub spec fn is_clear_end(after: [u8]) -> Bool {
  after.is_empty() or after[0] is '/' | 0 | '\n' | '\r' | '"' | '\'' | ':'
}

pub spec fn goes_on_as_name(after: [u8]) -> Bool {
  (after.size >= 1 and (is_alphanumeric(after[0]) or after[0] is '_' | '-' | '+' | '~'))
    or (after.size >= 2 and after[0] == '.' and is_alphanumeric(after[1]))
    or begins_with_foreign_letter(after)
}

// In UTF-8, from U+00C0 to U+1FFF or from U+4000 to U+EFFF. That has most alphabets, and Chinese.
spec fn begins_with_foreign_letter(text: [u8]) -> Bool {
  text.size >= 1 and text[0] is 0xc3..=0xe1 | 0xe4..=0xee and utf8_whole(text, 0)
}

spec fn is_alphanumeric(byte: u8) -> Bool { byte is 'a'..='z' | 'A'..='Z' | '0'..='9' }

fn is_full_stop(after: [u8]) -> Bool {
  next = after.get(after.skip(0, ".")) else return true
  next != '/' and not is_name_byte(next)
}

// As in "app old", "app (2)" and "app - Copy".
fn may_be_second_word(rest: [u8]) -> Bool {
  next = rest.first() else return false
  if next == '-' { rest.starts_with("- ") } else { next == '(' or is_name_byte(next) }
}

pub fn judge_start(before: [u8]) -> Certainty {
  claim if is_clear_start(before) { result is :sure }

  // /mnt/opt/app is never blamed, and backup/opt/app isn't in text.
  claim every from in 0..before.size {
    if ends_in_folder(before, from) { result is :other_path }
  }

  claim if is_relative_name(before) { result is :doubtful_if_binary }

  // An option such as -L hides no location. After a slash, it's doubtful.
  claim every from in 0..before.size {
    if is_option_from(before, from) and may_lead_to_option(before[..from]) {
      result is :doubtful or (result is :sure and not before[..from].ends_with("/"))
    }
  }

  claim never panics
  claim terminates

  // Backslashes at the end belong to the location's own slash.
  var text = before
  while text.strip_suffix(`\`) is some(shorter) { text = shorter }

  if text.strip_suffix("/") is some(rest) {
    // file:///opt/app is the location, but http://opt/app and /mnt//opt/app may not be.
    return if rest.last() is some(last) and (last == ':' or is_name_byte(last)) {
      :doubtful
    } else {
      :sure
    }
  }

  word_start = if text.find_last_where(byte => not is_name_byte(byte)) is some(at) {
    at + 1
  } else {
    0
  }

  prove every from in 0..before.size {
    if is_option_from(before, from) {
      text == before
        and word_start <= from
        and is_option_from(text[word_start..], from - word_start)
    }
  }

  judge_word(text[..word_start], text[word_start..])
}

// These always come before the start of a path.
pub spec fn is_clear_start(before: [u8]) -> Bool {
  before.is_empty() or before[before.size - 1] is ' ' | '=' | ':' | '"' | '\'' | '\t' | '\n' | 0
}

// Whether the text from `from` on is a slash and then a name, other than an option or a file URL's
// own host.
pub spec fn ends_in_folder(before: [u8], from: Int) -> Bool {
  0 <= from < before.size - 1
    and before[from] == '/'
    and (every i in from + 1..before.size { is_name_ascii(before[i]) })
    and is_alphanumeric(before[before.size - 1])
    and not is_option_from(before, from + 1)
    and not before.ends_with("file://localhost")
}

// Whether the text from `from` on is a hyphen and then letters.
spec fn is_option_from(before: [u8], from: Int) -> Bool {
  0 <= from < before.size - 1
    and before[from] == '-'
    and every i in from + 1..before.size { before[i] is 'a'..='z' | 'A'..='Z' }
}

spec fn may_lead_to_option(lead: [u8]) -> Bool {
  is_clear_start(lead)
    or lead.ends_with("/")
    or lead.ends_with("\u{feff}")
    or (lead[lead.size - 1] is '+' | '-' and is_clear_start(lead[..lead.size - 1]))
}

pub spec fn is_relative_name(before: [u8]) -> Bool {
  before.size > 0 and is_alphanumeric(before[0]) and every byte in before { is_name_ascii(byte) }
}

spec fn is_name_ascii(byte: u8) -> Bool {
  is_alphanumeric(byte) or byte is '.' | '_' | '-' | '+' | '~'
}

// Returns the run of names and slashes at the end of the text.
pub fn last_path(text: [u8]) -> [u8] {
  claim never panics
  claim terminates

  delimiter = text.find_last_where(byte => byte != '/' and not is_name_byte(byte)) else return text
  text[delimiter + 1..]
}

// `word` touches the location's first slash, and may be empty. `lead` comes before it.
fn judge_word(lead: [u8], word: [u8]) -> Certainty {
  // A variable, as in $DESTDIR/opt/app, may be empty.
  if lead.last() is some('$' | '%' | '}' | ')' | '*') { return :doubtful }

  // A letter after a backslash may be an escape that isn't read here, such as a pattern's \b or \Q.
  if lead.last() == '\\' and word is [letter] and letter.is_letter() { return :doubtful }

  if word == "localhost".bytes and lead.ends_with("file://") { return :sure }

  // A word is a stem, a byte-order mark, a patch's sign and an option, any of which may be missing.
  signed = before_option(word) else word
  marked = signed.strip_suffix("+") else signed.strip_suffix("-") else signed
  stem = marked.strip_suffix(byte_order_mark) else marked
  judge_parts(
    lead.ends_with("/"),
    kind_of(stem),
    stem.size < marked.size,
    marked.size < signed.size,
    signed.size < word.size,
  )
}

table judge_parts(
  is_after_slash: Bool,
  stem: Stem,
  has_mark: Bool,
  has_sign: Bool,
  has_option: Bool,
) -> Certainty {
  // An option after a mark begins a word, whatever comes before that.
  _     | _           | true  | _     | true  => :sure

  true  | :not_utf8   | _     | _     | _     => :doubtful_if_binary
  false | :not_utf8   | _     | _     | _     => :sure_if_binary
  _     | :parent     | false | false | false => :doubtful

  // After a slash, an option may be sed's replacement or a folder's name. The rest are tails.
  true  | :empty      | false | false | true  => :doubtful
  true  | _           | _     | _     | _     => :other_path

  // A path starts in -L/opt/app, a patch's +/opt/app and ‘/opt/app’, but not in backup/opt/app.
  false | :empty      | false | _     | _     => :sure
  false | _           | true  | false | false => :sure
  false | :punctuated | false | false | false => :sure
  false | _           | _     | _     | _     => :doubtful_if_binary
}

type Stem = empty | parent | punctuated | name | not_utf8

fn kind_of(stem: [u8]) -> Stem {
  if stem.is_empty() { return :empty }
  if stem == "..".bytes { return :parent }
  if stem.is_ascii() { return :name }
  text = stem.utf8() else return :not_utf8
  if text.char_list().last() is some(last) and is_punctuation(last) { :punctuated } else { :name }
}

const byte_order_mark = "\u{feff}"

// If the word ends in an option, as in -L/opt/app, returns what comes before that.
fn before_option(word: [u8]) -> [u8]? {
  claim every from in 0..word.size {
    if is_option_from(word, from) { result == word[..from] }
  }

  claim if result is some(start) {
    start == word[..start.size] and is_option_from(word, start.size)
  }

  at = try word.find_last_where(byte => not byte.is_letter())
  if word[at] == '-' and at + 1 < word.size { word[..at] } else { none }
}

fn is_name_byte(byte: u8) -> Bool {
  byte.is_letter() or byte.is_digit() or byte is '.' | '_' | '-' | '+' | '~' | 0x80..=0xff
}

// Unicode's usual spaces, quotation marks and stops.
fn is_punctuation(char: Char) -> Bool {
  Int(char) is 0xa0 | 0xab | 0xbb | 0x2018..=0x202f | 0x3000..=0x3002 | 0x300c..=0x300f | 0xff0c
    | 0xff1a
}

// Finds where an address ends. README.md says what counts as one.
part of markup

const url_parts = ascii_set_where(c => c > ' ' and c is not '<' | '>' | '"' | '`' | '[' | ']' | '|')

const word_parts = ascii_set_where(c => c.is_letter() or c.is_digit() or c is '.' | '_' | '+' | '-')

const name_parts = ascii_set_where(c => c.is_letter() or c.is_digit() or c == '-')

const path_roots: List<Text> = ["/", "./", "../", "~/"]

// The first and the last code point of each.
const emoji_ranges: List<Int> = unicode.property_ranges("Emoji") else panic("Unicode lists them")

// Returns none if no address starts here. `first` is where a path may start without a gap before
// it.
fn address_end(text: Str, first: Size, at: Size) -> Size? {
  marked_address_end(text, at)
    else email_end(text, at)
    else dotted_name_end(text, at)
    else path_end(text, first, at)
}

// ## URLs and the targets of links

// An address that has a mark of its own: "](", "://" or "www.".
fn marked_address_end(text: Str, at: Size) -> Size? {
  if text[at..].starts_with("](") { return destination_end(text, at + 2) }
  if not word_parts.has(text[at]) or at > 0 and word_parts.has(text[at - 1]) { return none }

  word_end = text.skip(at, word_parts)
  is_address =
    text[word_end..].starts_with("://") or text[at..word_end].lower_ascii().starts_with("www.")
  if is_address { url_end(text, word_end) } else { none }
}

// The address in [label](address) may have parentheses of its own.
fn destination_end(text: Str, start: Size) -> Size {
  var depth = 1
  for offset, byte in text.bytes[start..] {
    if byte == '(' { depth += 1 }
    if byte == ')' { depth -= 1 }
    if depth == 0 or byte == '\n' { return start + offset + 1 }
  }

  text.size
}

// An odd backslash at the end is left out, since it may escape the mark that follows.
fn url_end(text: Str, from: Size) -> Size {
  (rest, _) = unicode.split_prefix_where(text[from..], is_url_part)
  backslashes = rest.size - rest.trim_end_chars("\\").size
  from + rest.size - backslashes % 2
}

fn is_url_part(c: Char) -> Bool {
  if u8.of(Int(c)) is some(byte) and byte < 128 { return url_parts.has(byte) }
  not c.is_space() and not unicode.is_punctuation_or_symbol(c) or has_emoji_property(c)
}

// Unicode gives it to any character that can be shown as an emoji, including © and ‼.
fn has_emoji_property(c: Char) -> Bool {
  index = emoji_ranges.partition_point(code => code < Int(c))
  index % 2 == 1 or emoji_ranges.get(index) == Int(c)
}

// ## E-mail addresses

fn email_end(text: Str, at: Size) -> Size? {
  var before = text[..at]
  if before.next_back() is some(c) and is_mailbox_part(c) { return none }
  (mailbox, rest) = unicode.split_prefix_where(text[at..], is_mailbox_part)
  host = try rest.strip_prefix("@")
  if mailbox.is_empty() or not is_mailbox_part(try host.chars.first()) { return none }
  url_end(text, at + mailbox.size)
}

// A script without capitals may have no spaces either, to show where an address starts.
fn is_mailbox_part(c: Char) -> Bool {
  if u8.of(Int(c)) is some(byte) and byte < 128 { return word_parts.has(byte) or byte == '\'' }
  unicode.category(c) is :uppercase_letter | :lowercase_letter | :nonspacing_mark
}

// ## Dotted names

// A name such as example.com may be a product's, so it takes a hyphen or a slash to be an address.
fn dotted_name_end(text: Str, start: Size) -> Size? {
  if not name_parts.has(text[start]) or is_inside_name(text, start) { return none }

  var at = text.skip(start, name_parts), last_end: Size? = none
  while text.get(at) == '.' and text.get(at + 1) is some(next) and name_parts.has(next) {
    part = text[at + 1..text.skip(at + 1, name_parts)]
    at += 1 + part.size
    if part.size >= 2 and part.bytes.all(byte => byte.is_letter()) { last_end = at }
  }

  end = try last_end
  has_port = text.get(end) == ':' and text.skip(end + 1, digits) > end + 1
  after_port = if has_port { text.skip(end + 1, digits) } else { end }
  if text.get(after_port) == '/' { return url_end(text, end) }
  if text[start..end].has('-') { end } else { none }
}

// Each name is read once, from its start, so that a long one doesn't take quadratic time.
fn is_inside_name(text: Str, at: Size) -> Bool {
  before = if text.get(at - 1) == '.' { at - 2 } else { at - 1 }
  text.get(before) is some(byte) and name_parts.has(byte)
}

// ## Paths

fn path_end(text: Str, first: Size, at: Size) -> Size? {
  if text[at] is not '/' | '.' | '~' { return none }
  root = try path_roots.first_where(each => text[at..].starts_with(each))
  var before = text[first..at], after = text[at + root.size..]
  if before.next_back() is some(c) and not c.is_space() and c is not '(' | '|' { return none }
  if (try after.next_char()).is_space() { none } else { url_end(text, at) }
}

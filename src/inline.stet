// Finds the code, quotations, links and addresses inside a block of prose.
// In this file, `text` is the page up to the end of the block.
part of markup

import unicode

const quotation_marks: List<(Text, Text)> = [("\"", "\""), ("“", "”"), ("„", "“"), ("«", "»")]

const link_stops = ascii_set("[]|\n")
const label_marks = ascii_set("[]\\")
const anchor_stops = ascii_set("()\n")
const url_parts = ascii_set_where(c => c > ' ' and c is not '<' | '>' | '"' | '`' | '[' | ']' | '|')

const word_parts = ascii_set_where(c => c.is_letter() or c.is_digit() or c is '.' | '_' | '+' | '-')

const name_parts = ascii_set_where(c => c.is_letter() or c.is_digit() or c == '-')
const path_roots: List<Text> = ["/", "./", "../", "~/"]

// The first and the last code point of each.
const emoji_ranges: List<Int> = unicode.property_ranges("Emoji") else panic("Unicode lists them")

// How much punctuation is looked through to see which way a mark faces. With no limit, a row of
// marks would take quadratic time.
const context_bytes = 32

// The marks in a block that don't pair up.
data LooseMarks {
  // Whether code or a quotation may go on into the next block.
  may_go_on: Bool = false,
  // What the block closes, with no sign of having opened it.
  closes: Kind? = none,
  // An HTML element that isn't closed in the block, or in the link that it starts in. The block has
  // only been added up to its start.
  element: Element? = none,
}

// If a mark closes what wasn't open, the others can't be trusted to pair, so no part is prose.
// HTML tags are looked for in `page`, which is the whole page, or empty if they're to be ignored.
fn Outline.add_inline(edit self, text: Str, start: Size, page: Str) -> LooseMarks {
  var prose_start = start, at = start, loose = LooseMarks {}, stray: Kind? = none
  while at < text.size and loose.element is none {
    element = element_at(page, at)
    if element is some(found) and (not found.is_closed or found.span.end > text.size) {
      loose.element = found
    } else if text[at] == '\\' and text.get(at + 1) is some('\\' | '`' | '[' | ']') {
      at += 2
    } else if link_target_end(text, at) is some(end) {
      @add(:prose, prose_start, at)
      loose.element = @add_link(text[..end], at + 2, page)
      at = loose.element?.span.start else end
      prose_start = at
    } else if closed_at(text, at) is some(kind) {
      if not loose.may_go_on { loose.closes = kind }
      (stray, loose.may_go_on) = (stray else kind, true)
      at += run_length(text, at)
    } else if (element?.span else span_at(text, start, at)) is some(span) {
      if element is none and is_end_in_doubt(text, span) { loose.may_go_on = true }
      @add(:prose, prose_start, at)
      if span.kind is :quotation {
        @add_verbatim(:quotation, text[..span.end], at)
      } else {
        @add(span.kind, at, span.end)
        if span.kind is :address { @add_anchor_links(text[..span.end], at) }
      }

      (prose_start, at) = (span.end, span.end)
    } else {
      // Nothing starts in the middle of a word, or at a blank.
      at = text.skip(max(at + 1, text.skip(at, name_parts)), blanks)
    }
  }

  @add(:prose, prose_start, at)
  if stray is some(kind) {
    @drop_from(start)
    @add_verbatim(kind, text[..at], start)
  }

  loose
}

// If a link starts here, returns where its target ends. A label after that is ordinary prose.
fn link_target_end(text: Str, at: Size) -> Size? {
  claim if result is some(end) { at < end < text.size }

  if not text.bytes[at..].starts_with("[[") { return none }
  end = at + 2 + try text.bytes[at + 2..].find_in(link_stops)
  if text[end] == '|' or text[end..].starts_with("]]") { end } else { none }
}

// Returns false only if the text has no link such as [[Page#Heading]]. It's far quicker than
// `parse`.
pub fn may_have_link(text: Str) -> Bool { text.contains("[[") }

// Returns where the label starts of each [label](target) and [[target|label]] in the block that
// begins at `start`, by where its link starts.
pub fn Outline.label_starts(self, text: Str, start: Size) -> Map<Size, Size> {
  claim every link, label in result { link < label <= text.size }

  var labels = Map<Size, Size>(), open = List<Size>(), at = start
  while text.bytes[at..].find_in(label_marks) is some(offset) {
    invariant every opening in open { opening < text.size }

    mark = at + offset
    at = mark + 1
    if @span_at(mark)?.kind is some(:code) { continue }
    if text[mark] == '\\' {
      at = min(at + 1, text.size)
    } else if text[mark] == '[' {
      open.push(mark)
      if link_target_end(text, mark) is some(end) and text[end] == '|' { labels[mark] = end + 1 }
    } else if open.pop() is some(opening) and text.get(at) == '(' {
      _ = labels.get_or_insert(opening, opening + 1)
    }
  }

  labels
}

// Returns any HTML element that starts in the link's heading and isn't closed there.
fn Outline.add_link(edit self, text: Str, start: Size, page: Str) -> Element? {
  @add(:address, start, start + text[start..].find_or_end('#'))
  link = try heading_link(text, start)
  loose = @add_inline(text, link.start, page)
  @links.push(link)
  loose.element
}

// A link in such a span never changes, but it's listed so that the user can be told if it breaks.
fn Outline.add_verbatim(edit self, kind: Kind, text: Str, start: Size) {
  @add(kind, start, text.size)
  @add_anchor_links(text, start)
  for at in start..text.size {
    end = link_target_end(text, at) else continue
    if heading_link(text[..end], at + 2) is some(link) { @links.push(link) }
  }
}

fn Outline.add_anchor_links(edit self, text: Str, start: Size) {
  var at = start
  while text[at..].find_bytes("](#") is some(offset) {
    at += offset + 3
    end = at + (text[at..].find_in(anchor_stops) else return)
    if text[end] == ')' {
      @anchor_links.push(AnchorLink { anchor: text[at..end], start: at - 1 })
    }
  }
}

// The link's target is all of the text from `start`.
fn heading_link(text: Str, start: Size) -> HeadingLink? {
  (page, heading) = text[start..].cut('#')
  HeadingLink { page: page.trim(), start: text.size - (try heading).size, end: text.size }
}

// Returns the span that starts here, if it's anything but prose. `first` is where the block's text
// starts, or the heading's name in a link.
fn span_at(text: Str, first: Size, at: Size) -> Span? {
  if not text.is_boundary(at) { return none }
  if text[at] == '`' {
    return Span { start: at, end: code_end(text, at) else text.size, kind: :code }
  }

  if marks_opening_at(text, at) is not none {
    return Span { start: at, end: quotation_end(text, at) else text.size, kind: :quotation }
  }

  end = try (marked_address_end(text, at)
    else email_end(text, at)
    else dotted_name_end(text, at)
    else path_end(text, first, at))
  Span { start: at, end, kind: :address }
}

// Code ends at as many backticks as began it. Returns none if it isn't closed in this block.
fn code_end(text: Str, start: Size) -> Size? {
  length = run_length(text, start)
  var at = start + length
  while text.bytes[at..].find('`') is some(offset) {
    run = run_length(text, at + offset)
    at += offset + run
    if run == length { return at }
  }

  none
}

// What comes before the quotation mark that's here, which counts the same with a backslash.
fn before_mark(text: Str, at: Size) -> Str { text[..at].trim_end_chars("\\") }

fn marks_opening_at(text: Str, at: Size) -> (Str, Str)? {
  is_inches = text[at] == '"' and before_mark(text, at).bytes.last() is some('0'..='9')
  if is_inches { return none }
  marks = try quotation_marks.first_where(each => text[at..].starts_with(each.0))
  (marks.0[..], marks.1[..])
}

// Returns none if it isn't closed in this block.
fn quotation_end(text: Str, start: Size) -> Size? {
  (opening, closing) = marks_opening_at(text, start) else panic("a quotation starts here")
  var at = start + opening.size, depth = 1
  while at < text.size and depth > 0 {
    rest = text.bytes[at..]
    if rest[0] == '`' {
      at = try code_end(text, at)
    } else if rest.starts_with(closing) and not (closing == opening and faces_forward(text, at)) {
      (at, depth) = (at + closing.size, depth - 1)
    } else if rest.starts_with(opening) {
      (at, depth) = (at + opening.size, depth + 1)
    } else {
      at += 1
    }
  }

  if depth == 0 { at } else { none }
}

// Whether the span isn't closed, or only by what may be an inch mark.
fn is_end_in_doubt(text: Str, span: Span) -> Bool {
  match span.kind {
    :code => span.end == text.size and code_end(text, span.start) is none
    :quotation => span.end == text.size and quotation_end(text, span.start) is none
      or ends_with_number(without_mark(without_mark(text[..span.end], "\""), "”"))
    :prose | :address => false
  }
}

fn without_mark(text: Str, mark: Str) -> Str {
  if text.ends_with(mark) { before_mark(text, text.size - mark.size) } else { text }
}

// If there's a mark here at the back of a word, returns what it closes.
fn closed_at(text: Str, at: Size) -> Kind? {
  if not text.is_boundary(at) { return none }
  var after = text[at..]
  mark = try after.next_char()
  if mark is not '`' | '"' | '”' | '“' | '»' { return none }
  before = if mark == '`' { text[..at] } else { before_mark(text, at) }
  if ends_with_gap(before) or mark is '"' | '”' and ends_with_number(before) { return none }
  if mark != '”' and not starts_with_gap(after) { return none }
  if mark == '`' { :code } else { :quotation }
}

fn ends_with_number(text: Str) -> Bool {
  var before = text
  before.next_back() is some(last) and unicode.category(last) is :decimal_number | :other_number
}

// A straight quotation mark may open or close. It opens if it's at the front of a word.
fn faces_forward(text: Str, at: Size) -> Bool {
  ends_with_gap(before_mark(text, at)) and not starts_with_gap(text[at + 1..])
}

// Emphasis and straight quotation marks may come after the gap.
fn ends_with_gap(text: Str) -> Bool {
  var before = text
  for _ in 0..context_bytes {
    last = before.next_back() else break
    if last == '"' {
      before = before_mark(before, before.size)
    } else if last is not '*' | '_' {
      return last.is_space() or last is '(' | '[' | '|' | '=' | '/' | '“' | '„' | '«' | '—'
    }
  }

  true
}

// Punctuation may come before the gap.
fn starts_with_gap(text: Str) -> Bool {
  var passed = 0
  for c in text.chars {
    if c != '\\' { passed += c.utf8_size() }
    if passed > context_bytes or c.is_space() or c is '|' | '—' { break }
    if not unicode.is_punctuation_or_symbol(c) { return false }
  }

  true
}

// An address that has a mark of its own: "](", "://" or "www.".
fn marked_address_end(text: Str, at: Size) -> Size? {
  if text[at..].starts_with("](") { return destination_end(text, at + 2) }
  if not word_parts.has(text[at]) or at > 0 and word_parts.has(text[at - 1]) { return none }

  word_end = text.skip(at, word_parts)
  is_address =
    text[word_end..].starts_with("://") or text[at..word_end].lower_ascii().starts_with("www.")
  if is_address { url_end(text, word_end) } else { none }
}

fn email_end(text: Str, at: Size) -> Size? {
  var before = text[..at]
  if before.next_back() is some(c) and is_mailbox_part(c) { return none }
  (mailbox, rest) = unicode.split_prefix_where(text[at..], is_mailbox_part)
  host = try rest.strip_prefix("@")
  if mailbox.is_empty() or not is_mailbox_part(try host.chars.first()) { return none }
  url_end(text, at + mailbox.size)
}

// A script without capitals may have no spaces either, to show where an address starts.
fn is_mailbox_part(c: Char) -> Bool {
  if u8.of(Int(c)) is some(byte) and byte < 128 { return word_parts.has(byte) or byte == '\'' }
  unicode.category(c) is :uppercase_letter | :lowercase_letter | :nonspacing_mark
}

// A name such as example.com may be a product's, so it takes a hyphen or a slash to be an address.
fn dotted_name_end(text: Str, start: Size) -> Size? {
  if not name_parts.has(text[start]) or is_inside_name(text, start) { return none }

  var at = text.skip(start, name_parts), last_end: Size? = none
  while text.get(at) == '.' and text.get(at + 1) is some(next) and name_parts.has(next) {
    part = text[at + 1..text.skip(at + 1, name_parts)]
    at += 1 + part.size
    if part.size >= 2 and part.bytes.all(byte => byte.is_letter()) { last_end = at }
  }

  end = try last_end
  has_port = text.get(end) == ':' and text.skip(end + 1, digits) > end + 1
  after_port = if has_port { text.skip(end + 1, digits) } else { end }
  if text.get(after_port) == '/' { return url_end(text, end) }
  if text[start..end].has('-') { end } else { none }
}

// Each name is read once, from its start, so that a long one doesn't take quadratic time.
fn is_inside_name(text: Str, at: Size) -> Bool {
  before = if text.get(at - 1) == '.' { at - 2 } else { at - 1 }
  text.get(before) is some(byte) and name_parts.has(byte)
}

fn path_end(text: Str, first: Size, at: Size) -> Size? {
  if text[at] is not '/' | '.' | '~' { return none }
  root = try path_roots.first_where(each => text[at..].starts_with(each))
  var before = text[first..at], after = text[at + root.size..]
  if before.next_back() is some(c) and not c.is_space() and c is not '(' | '|' { return none }
  if (try after.next_char()).is_space() { none } else { url_end(text, at) }
}

// An odd backslash at the end is left out, since it may escape the mark that follows.
fn url_end(text: Str, from: Size) -> Size {
  (rest, _) = unicode.split_prefix_where(text[from..], is_url_part)
  backslashes = rest.size - rest.trim_end_chars("\\").size
  from + rest.size - backslashes % 2
}

fn is_url_part(c: Char) -> Bool {
  if u8.of(Int(c)) is some(byte) and byte < 128 { return url_parts.has(byte) }
  not c.is_space() and not unicode.is_punctuation_or_symbol(c) or is_emoji(c)
}

fn is_emoji(c: Char) -> Bool {
  index = emoji_ranges.partition_point(code => code < Int(c))
  index % 2 == 1 or emoji_ranges.get(index) == Int(c)
}

// The address in [label](address) may have parentheses of its own.
fn destination_end(text: Str, start: Size) -> Size {
  var depth = 1
  for offset, byte in text.bytes[start..] {
    if byte == '(' { depth += 1 }
    if byte == ')' { depth -= 1 }
    if depth == 0 or byte == '\n' { return start + offset + 1 }
  }

  text.size
}

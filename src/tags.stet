// Finds the HTML elements that hold code or a quotation.
part of markup

table Tag    | kind: Kind {
  code       | :code
  pre        | :code
  blockquote | :quotation
}

const white_space = ascii_set(" \t\r\n")
const tag_stops = ascii_set("<>=")

// From an opening tag through its closing one, or else to the end of the page.
data Element { span: Span, is_closed: Bool }

// Inside an element, only tags of its own name count as markup.
fn element_at(page: [u8], start: Size) -> Element? {
  if page.get(start) != '<' { return none }
  tag = try Tag.all.first_where(each => each.is_named_at(page, start + 1))
  var at = tag_end(page, start), depth = 1
  while depth > 0 and at < page.size {
    if page[at..].starts_with("</") and tag.is_named_at(page, at + 2) {
      (at, depth) = (tag_end(page, at), depth - 1)
    } else if page[at] == '<' and tag.is_named_at(page, at + 1) {
      (at, depth) = (tag_end(page, at), depth + 1)
    } else {
      at += 1
    }
  }

  Element { span: Span { start, end: at, kind: tag.kind }, is_closed: depth == 0 }
}

// The name has to be followed by the tag's end, or by what may be attributes.
fn Tag.is_named_at(self, page: [u8], at: Size) -> Bool {
  if not page[at..].first_items(@name.size).equals_no_case_ascii(@name) { return false }
  rest = page[at + @name.size..]
  stop = rest.find_in(tag_stops) else return false
  rest[stop] != '<' and (rest[0] is '>' | '/' or white_space.has(rest[0]))
}

// A tag ends at the first > that isn't in an attribute's quoted value.
fn tag_end(page: [u8], start: Size) -> Size {
  var at = start
  while page[at..].find_in(tag_stops) is some(offset) {
    at += offset + 1
    if page[at - 1] == '>' { return at }
    if page[at - 1] == '=' {
      at = quoted_value_end(page, page.skip(at, white_space)) else at
    }
  }

  page.size
}

fn quoted_value_end(page: [u8], start: Size) -> Size? {
  mark = try page.get(start)
  if mark is '"' | '\'' { start + 2 + try page[start + 1..].find(mark) } else { none }
}

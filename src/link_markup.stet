// Reads the links in a block: [[Page#Heading|label]] and [label](#anchor).
part of markup

const link_stops = ascii_set("[]|\n")
const label_marks = ascii_set("[]\\")
const anchor_stops = ascii_set("()\n")

// If a link starts here, returns where its target ends. A label after that is ordinary prose.
fn link_target_end(text: Str, at: Size) -> Size? {
  claim if result is some(end) { at < end < text.size }

  if not text.bytes[at..].starts_with("[[") { return none }
  end = at + 2 + try text.bytes[at + 2..].find_in(link_stops)
  if text[end] == '|' or text[end..].starts_with("]]") { end } else { none }
}

// Returns false only if the text has no link such as [[Page#Heading]]. It's far quicker than
// `parse`.
pub fn may_have_link(text: Str) -> Bool { text.contains("[[") }

// The link's target is all of the text from `start`.
fn heading_link(text: Str, start: Size) -> HeadingLink? {
  (page, heading) = text[start..].cut('#')
  HeadingLink { page: page.trim(), start: text.size - (try heading).size, end: text.size }
}

// Returns any HTML element that starts in the link's heading and isn't closed there.
fn Outline.add_link(edit self, text: Str, start: Size, page: Str) -> Element? {
  @add(:address, start, start + text[start..].find_or_end('#'))
  link = try heading_link(text, start)
  loose = @add_inline(text, link.start, page)
  @links.push(link)
  loose.element
}

fn Outline.add_anchor_links(edit self, text: Str, start: Size) {
  var at = start
  while text[at..].find_bytes("](#") is some(offset) {
    at += offset + 3
    end = at + (text[at..].find_in(anchor_stops) else return)
    if text[end] == ')' {
      @anchor_links.push(AnchorLink { anchor: text[at..end], start: at - 1 })
    }
  }
}

// Returns where the label starts of each [label](target) and [[target|label]] in the block that
// begins at `start`, by where its link starts.
pub fn Outline.label_starts(self, text: Str, start: Size) -> Map<Size, Size> {
  claim every link, label in result { link < label <= text.size }

  var labels = Map<Size, Size>(), open = List<Size>(), at = start
  while text.bytes[at..].find_in(label_marks) is some(offset) {
    invariant every opening in open { opening < text.size }

    mark = at + offset
    at = mark + 1
    if @span_at(mark)?.kind is some(:code) { continue }
    if text[mark] == '\\' {
      at = min(at + 1, text.size)
    } else if text[mark] == '[' {
      open.push(mark)
      if link_target_end(text, mark) is some(end) and text[end] == '|' { labels[mark] = end + 1 }
    } else if open.pop() is some(opening) and text.get(at) == '(' {
      _ = labels.get_or_insert(opening, opening + 1)
    }
  }

  labels
}

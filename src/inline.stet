// Finds the code, quotations, links and addresses inside a block of prose.
// marks.stet, link_markup.stet and addresses.stet each know one kind. In those files and in this
// one, `text` is the page up to the end of the block.
part of markup

// The marks in a block that don't pair up.
data LooseMarks {
  // Whether code or a quotation may go on into the next block.
  may_go_on: Bool = false,
  // What the block closes, with no sign of having opened it.
  closes: Kind? = none,
  // An HTML element that isn't closed in the block, or in the link that it starts in. The block has
  // only been added up to its start.
  element: Element? = none,
}

// If a mark closes what wasn't open, the others can't be trusted to pair, so no part is prose.
// HTML tags are looked for in `page`, which is the whole page, or empty if they're to be ignored.
fn Outline.add_inline(edit self, text: Str, start: Size, page: Str) -> LooseMarks {
  var prose_start = start, at = start, loose = LooseMarks {}, stray: Kind? = none
  while at < text.size and loose.element is none {
    element = element_at(page, at)
    if element is some(found) and (not found.is_closed or found.span.end > text.size) {
      loose.element = found
    } else if text[at] == '\\' and text.get(at + 1) is some('\\' | '`' | '[' | ']') {
      at += 2
    } else if link_target_end(text, at) is some(end) {
      @add(:prose, prose_start, at)
      loose.element = @add_link(text[..end], at + 2, page)
      at = loose.element?.span.start else end
      prose_start = at
    } else if closed_at(text, at) is some(kind) {
      if not loose.may_go_on { loose.closes = kind }
      (stray, loose.may_go_on) = (stray else kind, true)
      at += run_length(text, at)
    } else if (element?.span else span_starting_at(text, start, at)) is some(span) {
      if element is none and is_end_in_doubt(text, span) { loose.may_go_on = true }
      @add(:prose, prose_start, at)
      if span.kind is :quotation {
        @add_verbatim(:quotation, text[..span.end], at)
      } else {
        @add(span.kind, at, span.end)
        if span.kind is :address { @add_anchor_links(text[..span.end], at) }
      }

      (prose_start, at) = (span.end, span.end)
    } else {
      // Nothing starts in the middle of a word, or at a blank.
      at = text.skip(max(at + 1, text.skip(at, name_parts)), blanks)
    }
  }

  @add(:prose, prose_start, at)
  if stray is some(kind) {
    @drop_from(start)
    @add_verbatim(kind, text[..at], start)
  }

  loose
}

// A link in such a span never changes, but it's listed so that the user can be told if it breaks.
fn Outline.add_verbatim(edit self, kind: Kind, text: Str, start: Size) {
  @add(kind, start, text.size)
  @add_anchor_links(text, start)
  for at in start..text.size {
    end = link_target_end(text, at) else continue
    if heading_link(text[..end], at + 2) is some(link) { @links.push(link) }
  }
}

// Returns the span that starts here, if it's anything but prose. `first` is where the block's text
// starts, or the heading's name in a link.
fn span_starting_at(text: Str, first: Size, at: Size) -> Span? {
  if not text.is_boundary(at) { return none }
  if text[at] == '`' {
    return Span { start: at, end: code_end(text, at) else text.size, kind: :code }
  }

  if marks_opening_at(text, at) is not none {
    return Span { start: at, end: quotation_end(text, at) else text.size, kind: :quotation }
  }

  Span { start: at, end: try address_end(text, first, at), kind: :address }
}

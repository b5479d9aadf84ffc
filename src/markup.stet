// Divides a page into spans, and says what each one is. README.md describes the markup.
// Where the markup is in doubt, text is taken to be code or a quotation, so that it's left alone.
part addresses, blocks, inline, link_markup, marks, tags

import unicode

// An address is a URL, a path, an e-mail address or the name of the page that a link leads to.
pub type Kind = prose | code | quotation | address

// Byte offsets in the page. What's in no span is only markup, such as a bullet or a blank line.
pub data Span { start: Size, end: Size, kind: Kind }

// The offsets of a heading's name, without its # marks, and how many of those it has.
pub data Heading { start: Size, end: Size, level: Size }

// A link such as [[Page#Heading]], whose `page` is empty in [[#Heading]]. `start` and `end` enclose
// the heading's name, which is divided into spans just as that heading is.
pub data HeadingLink { page: Text, start: Size, end: Size }

// A link such as [label](#anchor). `start` is where its target does.
pub data AnchorLink { anchor: Text, start: Size }

// Each list is in the page's order.
pub type Outline {
  // Where each block starts and ends. An HTML element is part of the one that it starts in.
  pub readonly blocks: List<(Size, Size)> = [],
  pub readonly spans: List<Span> = [],
  pub readonly headings: List<Heading> = [],
  pub readonly links: List<HeadingLink> = [],
  pub readonly anchor_links: List<AnchorLink> = [],
}
  // No byte is in two spans.
  claim every i in 0..@spans.size {
    @spans[i].start < @spans[i].end and every j in 0..i { @spans[j].end <= @spans[i].start }
  }

pub fn parse(text: Str) -> Outline {
  var reader = BlockReader(text), all = List<Block>()
  var next = reader.next()

  // `opened` is the section's latest block whose code or quotation may go on past its end.
  var outline = Outline {}, opened: Size? = none
  while next is some(whole) {
    loose = outline.add_block(text, whole)
    next = if loose.element is some(element) {
      reader.resume(whole, element)
    } else {
      reader.next()
    }

    block = Block { ..whole, end: loose.element?.span.start else whole.end }
    all.push(block)
    outline.add_bounds(block)
    if block.kind is :heading {
      front = text[..whole.start].trim_end()
      level = front.size - front.trim_end_chars("#").size
      outline.headings.push(Heading { start: whole.start, end: whole.end, level })
      opened = none
      continue
    }

    if opened is some(first) and (loose.closes else closed_in_verbatim(text, block)) is some(kind) {
      outline.make_verbatim(kind, text, all[first..])
      opened = none
    }

    if loose.may_go_on { opened = all.size - 1 }
  }

  outline
}

fn Outline.add_bounds(edit self, block: Block) {
  if edit @blocks.last() is some(last) and last.1 == block.start {
    last.1 = block.end
  } else {
    @blocks.push((block.start, block.end))
  }
}

fn Outline.add_block(edit self, page: Str, block: Block) -> LooseMarks {
  text = page[..block.end]
  match block.kind {
    :code => @add(:code, block.start, block.end)
    :quotation => @add_verbatim(:quotation, text, block.start)
    :heading | :paragraph | :table_row => return @add_inline(text, block.start, page)
  }

  LooseMarks {}
}

// The last line of a quotation may be indented, as in verse. And a tag that's never closed may only
// have been quoted.
fn closed_in_verbatim(text: Str, block: Block) -> Kind? {
  is_unclosed_blockquote = block.kind is :quotation and text[block.start] == '<'
  if block.kind is not :code and not is_unclosed_blockquote { return none }
  var as_prose = Outline {}
  as_prose.add_inline(text[..block.end], block.start, page: "").closes
}

// Adds the latest blocks afresh, with `kind` in place of their prose.
fn Outline.make_verbatim(edit self, kind: Kind, text: Str, latest: [Block]) {
  @drop_from(latest[0].start)
  for block in latest {
    if block.kind is :code | :quotation {
      _ = @add_block(text, block)
    } else {
      @add_verbatim(kind, text[..block.end], block.start)
    }
  }
}

fn Outline.drop_from(edit self, start: Size) {
  @spans.truncate(@spans.partition_point(span => span.start < start))
  @links.truncate(@links.partition_point(link => link.start < start))
  @anchor_links.truncate(@anchor_links.partition_point(link => link.start < start))
}

fn Outline.add(edit self, kind: Kind, start: Size, end: Size) {
  require if @spans.last() is some(last) { last.end <= start }

  if start < end { @spans.push(Span { start, end, kind }) }
}

pub fn Outline.span_at(self, at: Int) -> Span? {
  claim if result is some(found) { @spans.has(found) and found.start <= at < found.end }
  claim every each in @spans {
    if each.start <= at < each.end { result == each }
  }

  span = try @spans.get(@spans.partition_point(each => each.end <= at))
  if span.start <= at { span } else { none }
}

// Whether these bytes lie whole in one span of prose.
pub fn Outline.is_all_prose(self, start: Size, end: Size) -> Bool {
  @span_at(start) is some(span) and span.kind is :prose and end <= span.end
}

pub spec fn Outline.has_verbatim_at(self, at: Int) -> Bool {
  any span in @spans {
    span.start <= at < span.end and span.kind is :code | :quotation
  }
}

// Returns where each run of spans starts and ends, with no markup between them. A word or a term
// may cross from one span of a run to the next, as acme_x-y.zip does into the address x-y.zip.
pub fn Outline.runs(self) -> List<(Size, Size)> {
  claim every j in 0..result.size {
    every i in 0..j { result[i].1 <= result[j].0 }
  }

  var runs = List<(Size, Size)>(), first = 0
  for index, span in @spans {
    invariant 0 <= first <= index

    if @spans.get(index + 1)?.start == span.end { continue }
    runs.push((@spans[first].start, span.end))
    first = index + 1
  }

  runs
}

// Returns the link whose heading's name includes this offset.
pub fn Outline.link_at(self, at: Int) -> HeadingLink? {
  claim if result is not none { @has_link_at(at) }

  link = try @links.get(@links.partition_point(each => each.end <= at))
  if link.start <= at { link } else { none }
}

pub spec fn Outline.has_link_at(self, at: Int) -> Bool {
  any link in @links { link.start <= at < link.end }
}

// The name of the page that the link leads to, given the one that it's on.
pub fn HeadingLink.target(self, from: Str) -> Str {
  if @page.is_empty() { from } else { @page }
}

// Divides a page into spans, and says what each one is. README.md describes the markup.
// Where the markup is in doubt, text is taken to be code or a quotation, so that it's left alone.
part blocks

pub type Kind = prose | code | quotation

// Byte offsets in the page. What's in no span is only markup, such as a bullet or a blank line.
pub data Span { start: Size, end: Size, kind: Kind }

pub data Outline { spans: List<Span> = [], headings: List<Text> = [] }

pub fn parse(text: Str) -> Outline {
  var outline = Outline {}
  for block in blocks(text) {
    if block.kind is :heading { outline.headings.push(text[block.start..block.end]) }
    kind: Kind = match block.kind {
      :code => :code
      :quotation => :quotation
      :heading | :paragraph | :table_row => :prose
    }

    outline.spans.push(Span { start: block.start, end: block.end, kind })
  }

  outline
}

// Groups a page's lines into blocks.
part of markup

type BlockKind = paragraph | heading | table_row | code | quotation
data Block { start: Size, end: Size, kind: BlockKind }

// The line that opened a code block, such as "```sh".
data Fence { mark: u8, length: Int, column: Int }

type BlockReader {
  page: Str,
  // Where the next line starts.
  at: Size,
  fence: Fence? = none,
  // The column at which the text of each enclosing list item starts, innermost last.
  list_columns: List<Int> = [],
  // Whether a plain line would continue the last block.
  is_open: Bool = false,
}

const code_indent = 4
const byte_order_mark = "\u{feff}"
const blanks = ascii_set(" \t")
const digits = ascii_set("0123456789")

// How a line that isn't blank begins. Its text starts after any indent and bullets.
data LineStart { column: Int, text_start: Size, has_bullet: Bool, divides: Bool, is_code: Bool }

fn BlockReader.new(page: Str) -> BlockReader {
  BlockReader { page, at: page.size - page.trim_prefix(byte_order_mark).size }
}

fn BlockReader.next(edit self) -> Block? {
  while @at < @page.size {
    (start, line) = (@at, rest_of_line(@page, @at))
    @skip_line()
    if not line.is_empty() { return @extend(@begin(line, start)) }
    @is_open = false
  }

  none
}

// Returns the block that an HTML element starts, where `first` breaks off. The element's lines
// can't start blocks of their own, and a paragraph goes on from its closing tag.
fn BlockReader.resume(edit self, first: Block, element: Element) -> Block {
  span = element.span
  if not element.is_closed {
    @at = span.end
    kind: BlockKind = if span.kind is :code { :code } else { :quotation }
    return Block { start: span.start, end: span.end, kind }
  }

  if span.end <= first.end {
    return Block { start: span.start, end: first.end, kind: :paragraph }
  }

  @at = span.end
  end = @at + rest_of_line(@page, @at).size
  @skip_line()
  @extend(Block { start: span.start, end, kind: :paragraph })
}

fn rest_of_line(page: Str, from: Size) -> Str { page[from..].cut('\n').0.trim_end() }

fn BlockReader.skip_line(edit self) {
  @at = min(@at + @page[@at..].find_or_end('\n') + 1, @page.size)
}

fn BlockReader.begin(edit self, line: Str, start: Size) -> Block {
  end = start + line.size
  if @fence is some(fence) {
    indent = line.skip(0, blanks)
    if fence.is_closed_by(line[indent..], column_after(line[..indent])) { @fence = none }
    return Block { start, end, kind: :code }
  }

  front = @line_start(line)
  if front.is_code {
    if not @is_open { @close_items_past(front.column) }
    return Block { start, end, kind: :code }
  }

  text = line[front.text_start..]
  text_column = column_after(line[..front.text_start])
  kind = kind_of(text)
  @close_items_past(front.column)
  if front.has_bullet { @list_columns.push(text_column) }
  @fence = opening_fence(text, text_column)
  marks = if kind is :heading {
    text.size - text.trim_start_chars("#").trim_start().size
  } else {
    0
  }

  Block { start: start + front.text_start + marks, end, kind }
}

// Takes in the lines that continue the block.
fn BlockReader.extend(edit self, block: Block) -> Block {
  @is_open = block.kind is :paragraph | :quotation
  var end = block.end
  while @is_open {
    line = rest_of_line(@page, @at)
    if line.is_empty() or not @continues(block.kind, line) { break }
    end = @at + line.size
    @skip_line()
  }

  Block { ..block, end }
}

fn BlockReader.continues(self, kind: BlockKind, line: Str) -> Bool {
  front = @line_start(line)
  if front.is_code { return kind is :quotation }
  not front.has_bullet and not front.divides and kind_of(line[front.text_start..]) is :paragraph
}

fn BlockReader.line_start(self, line: Str) -> LineStart {
  indent = line.skip(0, blanks)
  column = column_after(line[..indent])
  margin = @list_columns.last_where(each => each <= column) else 0
  divides = is_divider(line[indent..])
  text_start = if divides { indent } else { skip_bullets(line, indent) }
  has_bullet = text_start > indent
  is_code = column >= margin + code_indent and not (has_bullet and margin > 0 and @is_open)
  LineStart { column, text_start, has_bullet, divides, is_code }
}

fn BlockReader.close_items_past(edit self, column: Int) {
  @list_columns.retain(each => each <= column)
}

// What a line begins, given its text after any indent and bullets.
fn kind_of(text: Str) -> BlockKind {
  if opening_fence(text, 0) is not none or text.skip(0, blanks) > 0 { return :code }
  if text.starts_with(">") { return :quotation }
  if text.starts_with("|") { return :table_row }
  level = text.skip(0, "#")
  if 1 <= level <= 6 and text.get(level) is some(' ' | '\t') { :heading } else { :paragraph }
}

// A horizontal rule, such as "* * *", or a heading with no name.
fn is_divider(text: Str) -> Bool {
  mark = text[0]
  if mark is not '-' | '*' | '_' | '#' { return false }
  text.bytes.all(byte => byte == mark or blanks.has(byte))
    and (mark == '#' or text.bytes.count(byte => byte == mark) >= 3)
}

fn opening_fence(text: Str, column: Int) -> Fence? {
  mark = try text.get(0)
  if mark is not '`' | '~' { return none }
  length = run_length(text, 0)
  is_inline_code = mark == '`' and text[length..].has('`')
  if length < 3 or is_inline_code { none } else { Fence { mark, length, column } }
}

fn Fence.is_closed_by(self, text: Str, column: Int) -> Bool {
  column < @column + code_indent and text.size >= @length and text.bytes.all(byte => byte == @mark)
}

// Returns where the text starts after any bullets, such as "- " or "12. ". If it's indented as
// code, it keeps that indent.
fn skip_bullets(line: Str, from: Size) -> Size {
  var at = from
  loop {
    number_end = line.skip(at, digits)
    is_bullet = match line.get(number_end) {
      some('.' | ')') => number_end > at
      some('-' | '*' | '+') => number_end == at
      else => false
    }

    if not is_bullet or line.get(number_end + 1) is not some(' ' | '\t') { return at }
    at = line.skip(number_end + 1, blanks)
    if column_after(line[number_end + 1..at]) > code_indent { return number_end + 2 }
  }
}

fn column_after(prefix: Str) -> Int {
  var column = 0
  for byte in prefix.bytes {
    column += if byte == '\t' { 4 - column % 4 } else { 1 }
  }

  column
}

// How many times the byte at `at` is repeated from there.
fn run_length(text: Str, at: Size) -> Size {
  text.bytes[at..].find_where(byte => byte != text[at]) else text.size - at
}

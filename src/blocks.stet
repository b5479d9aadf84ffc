// Groups a page's lines into blocks.
part of markup

type BlockKind = paragraph | heading | table_row | code | quotation
data Block { start: Size, end: Size, kind: BlockKind }

// The line that opened a code block, such as "```sh".
data Fence { mark: u8, length: Int, column: Int }

type BlockReader {
  blocks: List<Block> = [],
  fence: Fence? = none,
  // The column at which the text of each enclosing list item starts, innermost last.
  list_columns: List<Int> = [],
  // Whether a plain line would continue the last block.
  is_open: Bool = false,
}

const code_indent = 4
const byte_order_mark = "\u{feff}"
const blanks = ascii_set(" \t")
const digits = ascii_set("0123456789")

fn blocks(text: Str) -> List<Block> {
  body = text.trim_prefix(byte_order_mark)
  var reader = BlockReader {}, start: Size = text.size - body.size
  for line in body.split_inclusive('\n') {
    reader.read(line.trim_end(), start)
    start += line.size
  }

  reader.blocks
}

fn BlockReader.read(edit self, line: Str, start: Size) {
  end = start + line.size
  indent = line.skip(0, blanks)
  column = column_after(line[..indent])
  if line.is_empty() {
    @is_open = false
    return
  }

  if @fence is some(fence) {
    if fence.is_closed_by(line[indent..], column) { @fence = none }
    return @add(:code, start, end)
  }

  margin = @list_columns.last_where(each => each <= column) else 0
  divides = is_divider(line[indent..])
  text_start = if divides { indent } else { skip_bullets(line, indent) }
  has_bullet = text_start > indent
  if column >= margin + code_indent and not (has_bullet and margin > 0 and @is_open) {
    if @open_kind() is some(:quotation) { return @extend(end) }
    if not @is_open { @close_items_past(column) }
    return @add(:code, start, end)
  }

  text = line[text_start..]
  text_column = column_after(line[..text_start])
  kind = kind_of(text)
  if kind is :paragraph and not has_bullet and not divides and @is_open { return @extend(end) }

  @close_items_past(column)
  if has_bullet { @list_columns.push(text_column) }
  @fence = opening_fence(text, text_column)
  marks = if kind is :heading {
    text.size - text.trim_start_chars("#").trim_start().size
  } else {
    0
  }

  @add(kind, start + text_start + marks, end)
}

fn BlockReader.close_items_past(edit self, column: Int) {
  @list_columns.retain(each => each <= column)
}

fn BlockReader.open_kind(self) -> BlockKind? {
  if @is_open { @blocks.last()?.kind } else { none }
}

fn BlockReader.add(edit self, kind: BlockKind, start: Size, end: Size) {
  @blocks.push(Block { start, end, kind })
  @is_open = kind is :paragraph | :quotation
}

fn BlockReader.extend(edit self, end: Size) { @blocks[@blocks.size - 1].end = end }

// What a line begins, given its text after any indent and bullets.
fn kind_of(text: Str) -> BlockKind {
  if opening_fence(text, 0) is not none or text.skip(0, blanks) > 0 { return :code }
  if text.starts_with(">") { return :quotation }
  if text.starts_with("|") { return :table_row }
  level = text.skip(0, "#")
  if 1 <= level <= 6 and text.get(level) is some(' ' | '\t') { :heading } else { :paragraph }
}

// A horizontal rule, such as "* * *", or a heading with no name.
fn is_divider(text: Str) -> Bool {
  mark = text[0]
  if mark is not '-' | '*' | '_' | '#' { return false }
  text.bytes.all(byte => byte == mark or blanks.has(byte))
    and (mark == '#' or text.bytes.count(byte => byte == mark) >= 3)
}

fn opening_fence(text: Str, column: Int) -> Fence? {
  mark = try text.get(0)
  if mark is not '`' | '~' { return none }
  length = run_length(text, 0)
  is_inline_code = mark == '`' and text[length..].has('`')
  if length < 3 or is_inline_code { none } else { Fence { mark, length, column } }
}

fn Fence.is_closed_by(self, text: Str, column: Int) -> Bool {
  column < @column + code_indent and text.size >= @length and text.bytes.all(byte => byte == @mark)
}

// Returns where the text starts after any bullets, such as "- " or "12. ". If it's indented as
// code, it keeps that indent.
fn skip_bullets(line: Str, from: Size) -> Size {
  var at = from
  loop {
    number_end = line.skip(at, digits)
    is_bullet = match line.get(number_end) {
      some('.' | ')') => number_end > at
      some('-' | '*' | '+') => number_end == at
      else => false
    }

    if not is_bullet or line.get(number_end + 1) is not some(' ' | '\t') { return at }
    at = line.skip(number_end + 1, blanks)
    if column_after(line[number_end + 1..at]) > code_indent { return number_end + 2 }
  }
}

fn column_after(prefix: Str) -> Int {
  var column = 0
  for byte in prefix.bytes {
    column += if byte == '\t' { 4 - column % 4 } else { 1 }
  }

  column
}

// How many times the byte at `at` is repeated from there.
fn run_length(text: Str, at: Size) -> Size {
  text.bytes[at..].find_where(byte => byte != text[at]) else text.size - at
}

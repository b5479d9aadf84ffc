// What a rename or an undo would do to one page.
import json { Json }
import ./edits { Edit }

pub data Plan { edits: List<Edit> = [], left: List<Left> = [] }
pub Plan is Json

pub fn Plan.unresolved(self) -> List<Left> { @left.filter(left => left.reason.needs_person) }

// A line where something is left as it is. Lines are numbered from 1.
pub data Left { line_number: Int, line: Text, reason: Reason }
pub Left is Json

// A skip is something that an undo should have changed and couldn't. If anything is left that
// needs a person, the run exits with 3.
pub table Reason | is_skip: Bool | needs_person: Bool | label: Str {
  in_code        | false         | false              | "code"
  in_quotation   | false         | false              | "quotation"
  in_address     | false         | false              | "address or page name"
  kept           | false         | false              | "kept"
  split          | false         | false              | "split by emphasis"
  would_blend    | false         | false              | "the new term would blend in with its neighbor"
  no_heading     | false         | false              | "link to no heading that's renamed"
  name_taken     | false         | true               | "another heading has that name"
  rewritten      | true          | true               | "since rewritten or removed"
  ambiguous      | true          | true               | "can't be told from an identical line"
  now_verbatim   | true          | true               | "now in code or a quotation"
  old_name_taken | true          | true               | "another heading has that name"
  heading_stays  | true          | true               | "link to a heading that keeps the new name"
}

claim every reason: Reason {
  if reason.is_skip { reason.needs_person }
}

// Notes that something at this offset is left. Its line is noted only once for each reason.
pub fn leave(edit left: List<Left>, page: Lines, at: Int, reason: Reason) {
  claim lists(left, page.line_of(at), reason)
  claim (old left).is_prefix_of(left)
  claim every added in left[old left.size..] {
    added.line_number == page.line_of(at) + 1 and added.reason == reason and added.quotes(page)
  }

  index = page.index_at(at)
  recent = left.last_items(Reason.all.size)
  if recent.any(each => each.line_number == index + 1 and each.reason == reason) { return }
  left.push(Left { line_number: index + 1, line: page.texts[index], reason })
}

// Drops the edits that start at these offsets, and lists their lines.
pub fn Plan.drop_edits(edit self, offsets: Set<Size>, page: Lines, reason: Reason) {
  claim lists_what_it_drops(old self, self, page, reason)
  claim @edits == (old @edits).filter(each => not offsets.has(each.at))

  for each in @edits {
    if offsets.has(each.at) { leave(edit @left, page, each.at, reason) }
  }

  @edits.retain(each => not offsets.has(each.at))
}

// `later` lacks only edits whose lines it lists for this reason, and has no others.
pub spec fn lists_what_it_drops(earlier: Plan, later: Plan, now: Lines, reason: Reason) -> Bool {
  (every each in later.edits { earlier.edits.has(each) })
    and (every each in earlier.edits {
      later.edits.has(each) or lists(later.left, now.line_of(each.at), reason)
    })
    and earlier.left.is_prefix_of(later.left)
    and every added in later.left[earlier.left.size..] {
      added.reason == reason and added.quotes(now)
    }
}

// Whether the line with this index is left for this reason.
pub spec fn lists(left: [Left], index: Int, reason: Reason) -> Bool {
  any each in left { each.line_number == index + 1 and each.reason == reason }
}

pub spec fn Left.quotes(self, page: Lines) -> Bool {
  1 <= @line_number <= page.texts.size and @line == page.texts[@line_number - 1]
}

// A page's lines, without their endings, and the byte offset of each.
pub type Lines { pub readonly texts: List<Str>, pub readonly starts: List<Size> }
  claim @texts.size == @starts.size and @starts.first() == 0
  claim every j in 0..@starts.size {
    every i in 0..j { @starts[i] + @texts[i].size < @starts[j] }
  }

pub fn Lines.new(text: Str) -> Lines {
  // The lines are just what lies between the page's line endings.
  claim every i in 0..result.starts.size {
    is_line(text, result.starts[i], result.texts[i], result.starts.get(i + 1) else (text.size + 1))
  }

  var texts = List<Str>(), starts = List<Size>(), start = 0
  for line in text.split('\n') {
    invariant texts.size == starts.size and (starts.first() else start) == 0
    invariant every i in 0..starts.size {
      is_line(text, starts[i], texts[i], starts.get(i + 1) else start)
    }

    invariant _rest.remaining()
      == if start > text.size { [] } else { text.bytes[start..].parts('\n') }

    texts.push(line.trim_suffix("\r"))
    starts.push(start)
    start += line.size + 1
  }

  Lines { texts, starts }
}

// `next` is where the following line starts, or one past the text's end.
spec fn is_line(text: [u8], start: Int, line: [u8], next: Int) -> Bool {
  0 <= start < next <= text.size + 1
    and (next > text.size or text[next - 1] == '\n')
    and not text[start..next - 1].has('\n')
    and (text[start..next - 1] == line or text[start..next - 1] == line + ['\r'])
}

pub fn Lines.index_at(self, at: Int) -> Size {
  claim result == @line_of(at) and @holds(result, at)

  @starts.partition_point(start => start <= at) - 1
}

// The index of the line that has this offset.
pub spec fn Lines.line_of(self, at: Int) -> Int {
  opaque

  claim if at >= 0 { @holds(result, at) }

  (@starts.find_where(start => start > at) else @starts.size) - 1
}

pub spec fn Lines.holds(self, index: Int, at: Int) -> Bool {
  0 <= index < @starts.size
    and @starts[index] <= at
    and (index + 1 == @starts.size or at < @starts[index + 1])
}

// What a rename or an undo would do to one page.
import json { Json }
import ./edits { Edit }

pub data Plan { edits: List<Edit> = [], left: List<Left> = [] }
pub Plan is Json

pub fn Plan.unresolved(self) -> List<Left> { @left.filter(left => left.reason.needs_person) }

// A line where something is left as it is. Lines are numbered from 1.
pub data Left { line_number: Int, line: Text, reason: Reason }
pub Left is Json

// A skip is something that an undo should have changed and couldn't. If anything is left that
// needs a person, the run exits with 3.
pub table Reason | is_skip: Bool | needs_person: Bool | label: Str {
  in_code        | false         | false              | "code"
  in_quotation   | false         | false              | "quotation"
  in_address     | false         | false              | "address or page name"
  split          | false         | false              | "split by emphasis"
  no_heading     | false         | false              | "link to no heading that's renamed"
  name_taken     | false         | true               | "another heading has that name"
  rewritten      | true          | true               | "since rewritten or removed"
  ambiguous      | true          | true               | "can't be told from an identical line"
  now_verbatim   | true          | true               | "now in code or a quotation"
  old_name_taken | true          | true               | "another heading has that name"
  heading_stays  | true          | true               | "link to a heading that keeps the new name"
}

// Notes that something at this offset is left. Its line is noted only once for each reason.
pub fn leave(edit left: List<Left>, page: Lines, at: Int, reason: Reason) {
  index = page.index_at(at)
  recent = left.last_items(Reason.all.size)
  if recent.any(each => each.line_number == index + 1 and each.reason == reason) { return }
  left.push(Left { line_number: index + 1, line: page.texts[index], reason })
}

// A page's lines, without their endings, and the byte offset of each.
pub type Lines { pub readonly texts: List<Str>, pub readonly starts: List<Size> }

pub fn Lines.new(text: Str) -> Lines {
  var texts = List<Str>(), starts = List<Size>(), start = 0
  for line in text.split('\n') {
    texts.push(line.trim_suffix("\r"))
    starts.push(start)
    start += line.size + 1
  }

  Lines { texts, starts }
}

pub fn Lines.index_at(self, at: Int) -> Size {
  claim @holds(result, at)

  @starts.partition_point(start => start <= at) - 1
}

pub spec fn Lines.holds(self, index: Int, at: Int) -> Bool {
  0 <= index < @starts.size
    and @starts[index] <= at
    and (index + 1 == @starts.size or at < @starts[index + 1])
}

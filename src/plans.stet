// What a rename or an undo would do to one page.
import json { Json }
import ./edits { Edit }

pub data Plan { edits: List<Edit> = [], left: List<Left> = [] }
pub Plan is Json

// A line where something is left as it is. Lines are numbered from 1.
pub data Left { line_number: Int, line: Text, reason: Reason }
pub Left is Json

pub table Reason | label: Str {
  in_code        | "code"
  in_quotation   | "quotation"
  in_address     | "address or page name"
  split          | "split by emphasis"
  no_heading     | "link to no heading that's renamed"
}

// Notes that something at this offset is left. A line is noted once for a run of the same reason.
pub fn leave(edit left: List<Left>, page: Lines, at: Int, reason: Reason) {
  index = page.index_at(at)
  if left.last() is some(last) and last.line_number == index + 1 and last.reason == reason {
    return
  }

  left.push(Left { line_number: index + 1, line: page.texts[index], reason })
}

// A page's lines, without their endings, and the byte offset of each.
pub type Lines { pub readonly texts: List<Str>, pub readonly starts: List<Size> }

pub fn Lines.new(text: Str) -> Lines {
  var texts = List<Str>(), starts = List<Size>(), start = 0
  for line in text.split('\n') {
    texts.push(line.trim_suffix("\r"))
    starts.push(start)
    start += line.size + 1
  }

  Lines { texts, starts }
}

pub fn Lines.index_at(self, at: Int) -> Size { @starts.partition_point(start => start <= at) - 1 }

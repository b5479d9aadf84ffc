// The text of each span of one kind.
fn texts(page: Str, kind: Kind) -> List<Text> {
  parse(page).spans.filter(span => span.kind == kind).map(span => "{page[span.start..span.end]}")
}

test "paragraphs, list items, table rows and headings are prose" {
  page = "# One\na\nb\n\nc\n- d\n  e\n    1. f\n\n| g |\n| h |\n###  Two \r\n#not"
  expect texts(page, :prose) == ["One", "a\nb", "c", "d\n  e", "f", "| g |", "| h |", "Two", "#not"]
  expect parse(page).headings == ["One", "Two"]
}

test "a fence ends only at one of the same kind that's as long" {
  page = "a\n````sh\n```\n~~~~\n\n# b\n```` c\n    ````\n`````\nd"
  expect texts(page, :prose) == ["a", "d"]
  expect parse(page).headings.is_empty()
}

test "a fence may be in a list, have CR LF, follow a byte-order mark or never end" {
  page = each(
    "- ~~~\n  a\n  ~~~\nz",
    "1. z\n   ```\n   a\n   ```",
    "```\r\na\r\n```\r\nz\r\n",
    "\u{feff}```\na\n```\nz",
    "z\n```\na\n\nb",
  )
  expect texts(page, :prose) == ["z"]
}

test "a line that's indented four columns past its list item is code" {
  expect texts("a\n    b\n\n\tc\n\n    - d", :prose) == ["a"]
  expect texts("- a\n\n    b\n\n      c\n\nd\n\n    e", :prose) == ["a", "b", "d"]
}

test "a quotation runs on to a blank line or another block" {
  page = "a\n> b\nc\n     d\ne\n\nf\n- > g\n# h"
  expect texts(page, :quotation) == ["> b\nc\n     d\ne", "> g"]
  expect texts(page, :prose) == ["a", "f", "h"]
}

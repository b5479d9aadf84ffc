fn found(term: Str, text: Str) -> List<Text> {
  Term(term).mentions(text).map(mention => "{text[mention.start..mention.end]}")
}

test "case doesn't matter" {
  expect found("Acme", "acme, ACME's (Acme)-based") == ["acme", "ACME", "Acme"]
  expect found("Straße", "STRASSE straße") == ["STRASSE", "straße"]
}

test "only whole words match" {
  text =
    each("Acmes", "myacme", "acme2", "acme_client", "my_acme", "acme.conf", "Acmé", "Acme\u{301}")
  expect found("Acme", text).is_empty()
}

test "punctuation, emphasis and scripts without spaces end a word" {
  expect found("Acme", each("Acme.", "_Acme_", "**Acme**", "...Acme", "新しいAcmeです")) == ["Acme"]
  expect found("C++", "C++17 and C++.") == ["C++", "C++"]
}

test "a term's words may have any space between them" {
  expect found(" Acme  Cloud", "Acme\r\n  Cloud, Acme\u{a0}Cloud, AcmeCloud")
    == ["Acme\r\n  Cloud", "Acme\u{a0}Cloud"]
}

test "emphasis between the words is noticed" {
  expect Term("Acme Cloud").mentions("**Acme** Cloud")
    == [Mention { start: 2, end: 14, is_split: true }]
}

test "an accent matches however it's encoded" {
  expect found(each("Café", "Cafe\u{301}"), "café cafe\u{301} cafe") == ["café", "cafe\u{301}"]
}

test "a term that would change the markup is refused" {
  expect Term(each("", " \n")) fails :blank
  expect Term("a\u{1b}b") fails :has_control
  expect Term(each("a`b", "a]]", "a|b", "“a”", "5\"")) fails :has_markup
  expect Term(each("# a", "> a", "~~~")) fails :starts_as_markup
  expect Term("C#").text == "C#"
}

table Piece | text: Str {
  word      | "go"
  shouted   | "GO"
  letter    | "x"
  digit     | "2"
  space     | " "
  newline   | "\n"
  dot       | "."
  joiner    | "_"
  hyphen    | "-"
}

type Pieces = List<Piece> where it.size <= 12

// Whether a word goes on into this ASCII text.
fn goes_on(text: [u8]) -> Bool {
  rest = if text.first() is some('.' | '_') { text[1..] } else { text }
  rest.first() is some(byte) and (byte.is_letter() or byte.is_digit())
}

test "the mentions are just the stretches that a plain search finds" (pieces: Pieces) {
  term = each("go", "go go")
  text = pieces.map(piece => piece.text).join("")
  var expected = List<Mention>()
  for start in 0..text.size {
    for end in start + 1..=text.size {
      part = text[start..end]
      if part != part.trim() or part.lower_ascii().words().list().join(" ") != term { continue }
      if goes_on(text.bytes[..start].reversed()) or goes_on(text[end..]) { continue }
      expected.push(Mention { start, end, is_split: false })
    }
  }

  expect Term(term).mentions(text).filter(mention => not mention.is_split) == expected
}

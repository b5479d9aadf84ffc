fn found(term: Str, text: Str) -> List<Text> {
  Term(term).mentions(text).map(mention => "{text[mention.start..mention.end]}")
}

test "case doesn't matter" {
  expect found("Acme", "acme, ACME's (Acme)-based") == ["acme", "ACME", "Acme"]
  expect found("Straße", "STRASSE straße") == ["STRASSE", "straße"]
}

test "only whole words match" {
  text =
    each("Acmes", "myacme", "acme2", "acme_client", "my_acme", "acme.conf", "Acmé", "Acme\u{301}")
  expect found("Acme", text).is_empty()
}

test "punctuation, emphasis and scripts without spaces end a word" {
  expect found("Acme", each("Acme.", "_Acme_", "**Acme**", "...Acme", "新しいAcmeです")) == ["Acme"]
  expect found("C++", "C++17 and C++.") == ["C++", "C++"]
}

test "a term's words may have any space between them" {
  expect found(" Acme  Cloud", "Acme\r\n  Cloud, Acme\u{a0}Cloud, AcmeCloud")
    == ["Acme\r\n  Cloud", "Acme\u{a0}Cloud"]
}

test "emphasis between the words is noticed" {
  expect Term("Acme Cloud").mentions("**Acme** Cloud")
    == [Mention { start: 2, end: 14, is_split: true }]
}

test "an accent matches however it's encoded" {
  expect found(each("Café", "Cafe\u{301}"), "café cafe\u{301} cafe") == ["café", "cafe\u{301}"]
}

test "a term that would change the markup is refused" {
  expect Term(each("", " \n")) fails :blank
  expect Term("a\u{1b}b") fails :has_control
  expect Term(each("a`b", "a]]", "a|b", "“a”", "5\"")) fails :has_markup
  expect Term(each("# a", "> a", "~~~")) fails :starts_as_markup
  expect Term("C#").text == "C#"
}

fn parsed(file: Str) -> Exceptions { parse(file.lines()) }

test "white space around a line, blank lines and comments are ignored" {
  file = "\u{feff}# Ours\r\n\r\n  page Log/* \r\n\u{a0}\n\t# x\nphrase\t#acme  chat\nsection *#C#"
  expect parsed(file).lines == ["page Log/*", "phrase\t#acme  chat", "section *#C#"]
}

test "a line has to be one of the three forms, with all its parts" {
  line = each(
    "pages B",
    "Page B",
    "Acme",
    "phrase",
    "page \u{a0}",
    "section A",
    "section A# ",
    "section #History",
  )
  expect parsed("# Ours\n\npage A\n{line}\nwrong") fails BadLine { number: 4 }
}

test "exceptions are the same in any order, and whatever the case and spacing of their words" {
  first = parsed("page A\nphrase Acme Corp\nsection B*#Old days")
  expect first.is_same_as(parsed("section B* # OLD  days\nphrase acme\tcorp\npage  A\npage A"))
  other = each(
    "",
    "page A\nphrase Acme Corp",
    "page a\nphrase Acme Corp\nsection B*#Old days",
    "page A\nphrase Acme Corp\nsection B#Old days",
    "page A\nphrase Acme Corp\nsection B*#Old days\npage C",
  )
  expect not first.is_same_as(parsed(other))
}

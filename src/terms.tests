fn found(term: Str, text: Str) -> List<Text> {
  Term(term).mentions(text).map(mention => "{text[mention.start..mention.end]}")
}

test "case doesn't matter" {
  expect found("Acme", "acme, ACME's (Acme)-based") == ["acme", "ACME", "Acme"]
  expect found("Straße", "STRASSE straße") == ["STRASSE", "straße"]
}

test "only whole words match" {
  text =
    each("Acmes", "myacme", "acme2", "acme_client", "my_acme", "acme.conf", "Acmé", "Acme\u{301}")
  expect found("Acme", text).is_empty()
}

test "punctuation, emphasis and scripts without spaces end a word" {
  expect found("Acme", each("Acme.", "_Acme_", "**Acme**", "...Acme", "新しいAcmeです")) == ["Acme"]
  expect found("C++", "C++17 and C++.") == ["C++", "C++"]
}

test "a term's words may have any space between them" {
  expect found(" Acme  Cloud", "Acme\r\n  Cloud, Acme\u{a0}Cloud, AcmeCloud")
    == ["Acme\r\n  Cloud", "Acme\u{a0}Cloud"]
}

test "emphasis between the words is noticed" {
  expect Term("Acme Cloud").mentions("**Acme** Cloud")
    == [Mention { start: 2, end: 14, is_split: true }]
}

test "an accent matches however it's encoded" {
  expect found(each("Café", "Cafe\u{301}"), "café cafe\u{301} cafe") == ["café", "cafe\u{301}"]
}

test "a term that would change the markup is refused" {
  expect Term(each("", " \n")) fails :blank
  expect Term("a\u{1b}b") fails :has_control
  expect Term(each("a`b", "a]]", "a|b", "“a”", "5\"")) fails :has_markup
  expect Term(each("# a", "> a", "~~~")) fails :starts_as_markup
  expect Term("C#").text == "C#"
}

table Piece | text: Str {
  word      | "go"
  shouted   | "GO"
  letter    | "x"
  digit     | "2"
  space     | " "
  newline   | "\n"
  dot       | "."
  joiner    | "_"
  hyphen    | "-"
}

type Pieces = List<Piece> where it.size <= 12

// Whether a word goes on into this ASCII text.
fn goes_on(text: [u8]) -> Bool {
  rest = if text.first() is some('.' | '_') { text[1..] } else { text }
  rest.first() is some(byte) and (byte.is_letter() or byte.is_digit())
}

test "the mentions are just the stretches that a plain search finds" (pieces: Pieces) {
  term = each("go", "go go")
  text = pieces.map(piece => piece.text).join("")
  var expected = List<Mention>()
  for start in 0..text.size {
    for end in start + 1..=text.size {
      part = text[start..end]
      if part != part.trim() or part.lower_ascii().words().list().join(" ") != term { continue }
      if goes_on(text.bytes[..start].reversed()) or goes_on(text[end..]) { continue }
      expected.push(Mention { start, end, is_split: false })
    }
  }

  expect Term(term).mentions(text).filter(mention => not mention.is_split) == expected
}

// Whether "go" is a whole word beside this, as a term and as a phrase, with or without emphasis.
fn expect_edge(neighbor: Str, is_edge: Bool) {
  for text in ["{neighbor}go", "{neighbor}_go_", "go{neighbor}", "_go_{neighbor}"] {
    wanted = if is_edge { 1 } else { 0 }
    expect (text, found("go", text).size, phrases_in(text, ["go"]).size) == (text, wanted, wanted)
  }
}

test "every emoji ends a word, however it's written" {
  ranges = unicode.property_ranges("Emoji") else panic("Unicode has that property")
  for range in ranges.chunks(2) {
    for code in range[0]..=range[1] {
      emoji = Char.of(u32(code)) else panic("it's a character")
      if emoji.is_digit() or emoji is '#' | '*' {
        for keycap in ["\u{fe0f}", "\u{20e3}", "\u{fe0f}\u{20e3}"] {
          expect_edge("{emoji}{keycap}", true)
        }
      } else {
        for ending in ["", "\u{fe0e}", "\u{fe0f}", "\u{1f3fd}", "\u{200d}♂\u{fe0f}"] {
          expect_edge("{emoji}{ending}", true)
        }
      }
    }
  }
}

test "a letter keeps its accents, and goes on a word only in a script that has spaces" {
  marks = each("", "\u{301}", "\u{323}\u{302}", "\u{3099}", "\u{fe00}")
  for letter in ["e", "é", "я", "ω", "2", "कि"] { expect_edge("{letter}{marks}", false) }
  for letter in ["カ", "か", "漢", "々", "〆", "ー", "ｰ", "ﾞ", "ﾟ"] {
    expect_edge("{letter}{marks}", true)
  }
}

// ## Phrases

fn phrases_in(text: Str, typed: [Text]) -> List<(Size, Mention)> {
  var phrases = Phrases()
  for id, phrase in typed { phrases.add(id, phrase) }
  phrases.mentions(text)
}

test "a phrase may have any characters" {
  (phrase, passage) = each(
    ("#acme-support", "#ACME-support"),
    ("the “Acme” [[way]]", "The\n“Acme” [[way]]"),
    ("**Acme** Corp", "**acme** _corp"),
    ("* Straße _", "* STRASSE _"),
  )
  expect phrases_in("a {passage}.", [phrase]).map(((_, found)) => (found.start, found.end))
    == [(2, 2 + passage.size)]
}

test "a long row of emphasis marks is searched in good time" {
  expect phrases_in("*".repeat(200_000), ["**Acme**"]).is_empty()
}

table Token | text: Str {
  word      | "go"
  shouted   | "GO"
  accented  | "É"
  combining | "e\u{301}"
  space     | " "
  newline   | "\n"
  star      | "*"
  joiner    | "_"
  hash      | "#"
}

type Tokens = List<Token> where it.size <= 12
type Cuts = List<(u8, u8)> where it.size <= 4

fn written(tokens: [Token]) -> Text { tokens.map(token => token.text).join("") }

test "phrases are found together just where each would be as a term" (tokens: Tokens, cuts: Cuts) {
  text = written(tokens)
  pieces = cuts.map(((from, size)) => {
    written(tokens[from % (tokens.size + 1)..].first_items(1 + size % 5))
  })

  typed = (pieces + ["go go", "go", "é go"]).filter(phrase => not phrase.is_blank())
  together = phrases_in(text, typed)
  for id, phrase in typed {
    term = Term.of_any_characters(phrase) else panic("it isn't blank")
    expect together.filter(each => each.0 == id).map(each => each.1) == term.mentions(text)
  }
}

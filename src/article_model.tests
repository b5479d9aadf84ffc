// A plain model of renaming Acme to Nimbus with --article. It shares no code with the program.

// A word, and what it becomes just before a mention.
table Lead | text: Str | with_a: Str | with_an: Str | with_an_shouted: Str {
  a        | "a"       | "a"         | "an"         | "an"
  capital  | "A"       | "A"         | "An"         | "AN"
  an       | "an"      | "a"         | "an"         | "an"
  title    | "An"      | "A"         | "An"         | "An"
  shouted  | "AN"      | "A"         | "AN"         | "AN"
  plan     | "plan"    | "plan"      | "plan"       | "plan"
  banana   | "banana"  | "banana"    | "banana"     | "banana"
  path     | "/x/an"   | "/x/an"     | "/x/an"      | "/x/an"
  code     | "`a`"     | "`a`"       | "`a`"        | "`a`"
}

// What may come directly before that word, and whether it's then only the end of a longer one.
table Front    | text: Str            | joins: Bool {
  nothing      | ""                   | false
  hyphen       | "USB-"               | true
  option       | "-"                  | true
  slash        | "N/"                 | true
  ampersand    | "Q&"                 | true
  apostrophe   | "Ka'"                | true
  curly        | "Xi’"                | true
  digit        | "2'"                 | true
  accent       | "e\u{301}’"          | true
  kana         | "カ'"                | true
  quote        | "'"                  | false
  nested       | "(’"                 | false
  dash         | "so—"                | false
  emoji        | "ℹ\u{fe0f}"          | false
  quoted_emoji | "1\u{fe0f}\u{20e3}'" | false
}

table Gap   | text: Str | is_close: Bool {
  space     | " "       | true
  wide      | " \u{a0}" | true
  line      | "\n"      | true
  indented  | " \r\n  " | true
  emphasis  | "_ "      | true
  paragraph | "\n\n"    | false
  item      | "\n* "    | false
  row       | "\n| "    | false
  comma     | ", "      | false
  word      | " old "   | false
}

// @ stands for the mention.
table Frame | text: Str   | is_close: Bool | is_replaced: Bool {
  bare      | "@"         | true           | true
  bold      | "**@**"     | true           | true
  link      | "[_@_](/x)" | true           | true
  label     | "[[G|@]]"   | true           | true
  brackets  | "[@]"       | false          | true
  code      | "`@`"       | false          | false
  quoted    | "“@”"       | false          | false
  address   | "@-x.io"    | true           | false
  dead_link | "[[G#@]]"   | false          | false
}

table Name | before: Str | after: Str {
  title    | "Acme"      | "Nimbus"
  lower    | "acme"      | "nimbus"
  shouted  | "ACME"      | "NIMBUS"
}

pub data Phrase { front: Front, lead: Lead, gap: Gap, frame: Frame, name: Name }
pub type Phrases = List<Phrase> where it.size <= 8

fn Phrase.written(self, lead: Str, name: Str) -> Text {
  // A path has to follow white space.
  front = if @lead is :path { "" } else { @front.text }

  // A table row is a block of one line, so the next phrase mustn't start on it.
  "{front}{lead}{@gap.text}{@frame.text.replace("@", name)}{if @gap is :row { "\n" } else { " " }}"
}

pub fn Phrase.before(self) -> Text { @written(@lead.text, @name.before) }
pub fn Phrase.is_replaced(self) -> Bool { @frame.is_replaced }

// `choice` is "a", "an" or none.
pub fn Phrase.after(self, choice: Str?) -> Text {
  if not @is_replaced() { return @before() }
  lead = if choice is none or @front.joins or not (@gap.is_close and @frame.is_close) {
    @lead.text
  } else if choice == "a" {
    @lead.with_a
  } else if @name is :shouted {
    @lead.with_an_shouted
  } else {
    @lead.with_an
  }

  @written(lead, @name.after)
}

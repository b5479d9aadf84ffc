import ./rename { Rename }
import ./terms { Term }

fn rename_edits(from: Str, to: Str, text: Str) -> List<Edit> {
  rename = Rename { from: Term(from), to: Term(to) }
  var known = Headings()
  known.learn("Home", text, rename.plan("Home", text, Headings()).edits)
  rename.plan("Home", text, known).edits
}

// Renames Acme to Nimbus, and undoes that in the text that colleagues then left.
fn undone(original: Str, now: Str, known: Headings = Headings()) -> (Text, List<plans.Reason>) {
  result = plan("Home", Trail(original, rename_edits("Acme", "Nimbus", original)), now, known)
  (edits.apply_to_text(now, result.edits), result.left.map(left => left.reason))
}

test "only the rename's own replacements are taken back, with their exact spelling" {
  expect undone("aCmE and Nimbus\nNimbus", "New: Nimbus\nNimbus and Nimbus\nNimbus")
    == ("New: Nimbus\naCmE and Nimbus\nNimbus", [])
}

test "a line that's been rewritten or removed is left, and the others are undone" {
  now = each("Nimbus one, edited\n", "")
  expect undone("Acme one\nAcme two", "{now}Nimbus two") == ("{now}Acme two", [:rewritten])
}

test "a line that has only moved, or changed its ending, is undone" {
  expect undone("Acme one\nx\nACME two", "NIMBUS two\r\nx\r\nNimbus one\r\n")
    == ("ACME two\r\nx\r\nAcme one\r\n", [])
}

test "a line that can't be told from one that always had the new term is left" {
  expect undone("a\nAcme\nNimbus\nb", "a\nNimbus\nb") == ("a\nNimbus\nb", [:ambiguous])
}

test "a line is called rewritten if its only copy is known to be another line" {
  now = "a\nNimbus!\nb\nNimbus\nc"
  expect undone("a\nAcme\nb\nNimbus\nc", now) == ("{now}", [:rewritten])
}

test "a line that has become code or a quotation is left" {
  now = each("```\nNimbus\n```", "> She said:\nNimbus", "\"So\nNimbus\nsays\"")
  expect undone("Acme", now) == ("{now}", [:now_verbatim])
}

test "a link stays if its heading does" {
  now = "### Nimbus setup\nNimbus: [[#Nimbus setup]]"
  var known = Headings()
  known.learn("Home", now, [])
  expect undone("# Acme setup\nAcme: [[#Acme setup]]", now, known)
    == ("### Nimbus setup\nAcme: [[#Nimbus setup]]", [:rewritten, :heading_stays])
}

table Token | text: Str {
  acme      | "Acme "
  shouted   | "ACME"
  wrapped   | "acme\n"
  cloud     | "Cloud"
  nimbus    | "Nimbus "
  newline   | "\n"
  crlf      | "\r\n"
  heading   | "\n# "
  link      | "[[#"
  close     | "]]"
  section   | "\n# Acme Cloud\n"
  to_it     | "[[#Acme Cloud]]"
  torn_link | "[[#Acme\nCloud]]"
  backslash | "\\"
  indent    | "\n    "
  quote     | "\""
  tick      | "`"
  accent    | " é "
}

table Terms | from: Str    | to: Str {
  plain     | "Acme"       | "Nimbus"
  longer    | "Acme"       | "Acme Cloud"
  shorter   | "Acme Cloud" | "Acme"
  number    | "Acme"       | "Model 3"
  bullet    | "Acme"       | "1. Nimbus"
  address   | "Acme"       | "www.nimbus.example"
}

test "if nobody has edited the page, undo gives back exactly what was there" (
  tokens: List<Token>,
  terms: Terms,
) {
  expect_round_trip(tokens.map(token => token.text).join(""), terms)
}

test "a link that only the rename made isn't kept" {
  expect_round_trip("[[#acme\nCloud]]\n# Acme ", :shorter)
}

fn expect_round_trip(original: Str, terms: Terms) {
  renamed = rename_edits(terms.from, terms.to, original)
  saved = edits.apply_to_text(original, renamed)
  var known = Headings()
  known.learn("Home", saved, edits.reversed(renamed))
  result = plan("Home", Trail(original, renamed), saved, known)
  expect edits.apply_to_text(saved, result.edits) == original and result.left.is_empty()
}

type Later = keeps | rewrites | removes | adds_below

// Each line is numbered, so the right answer is plain.
test "undo matches a model, whatever colleagues do to each line" (
  fates: List<Later>,
  is_reversed: Bool,
) {
  var original = "", now = List<Text>(), expected = List<Text>()
  for number, fate in fates {
    original += "Acme {number}\n"
    if fate is :keeps | :adds_below {
      now.push("Nimbus {number}")
      expected.push("Acme {number}")
    }

    if fate is :rewrites | :adds_below {
      now.push("Nimbus {number}!")
      expected.push("Nimbus {number}!")
    }
  }

  if is_reversed { (now, expected) = (now.reversed(), expected.reversed()) }
  (text, reasons) = undone(original, now.join("\n"))
  expect text == expected.join("\n")
  expect reasons.size == fates.count(fate => fate is :rewrites | :removes)
}

// The text of each span of one kind.
fn texts(page: Str, kind: Kind) -> List<Text> {
  parse(page).spans.filter(span => span.kind == kind).map(span => "{page[span.start..span.end]}")
}

test "paragraphs, list items, table rows and headings are prose" {
  page = "# One\na\nb\n\nc\n- d\n  e\n    1. f\n\n| g |\n| h |\n###  Two \r\n#not"
  expect texts(page, :prose) == ["One", "a\nb", "c", "d\n  e", "f", "| g |", "| h |", "Two", "#not"]
  expect parse(page).headings.map(heading => "{page[heading.start..heading.end]}") == ["One", "Two"]
}

test "a fence ends only at one of the same kind that's as long" {
  page = "a\n````sh\n```\n~~~~\n\n# b\n```` c\n    ````\n`````\nd"
  expect texts(page, :prose) == ["a", "d"]
  expect parse(page).headings.is_empty()
}

test "a fence may be in a list, have CR LF, follow a byte-order mark or never end" {
  page = each(
    "- ~~~\n  a\n  ~~~\nz",
    "1. z\n   ```\n   a\n   ```",
    "```\r\na\r\n```\r\nz\r\n",
    "\u{feff}```\na\n```\nz",
    "z\n```\na\n\nb",
  )
  expect texts(page, :prose) == ["z"]
}

test "a line that's indented four columns past its list item is code" {
  expect texts("a\n    b\n\n\tc\n\n    - d", :prose) == ["a"]
  expect texts("- a\n\n    b\n\n      c\n\nd\n\n    e", :prose) == ["a", "b", "d"]
}

test "a bullet that's indented far is code, unless it directly follows a list item" {
  expect texts(each("a\n    - b", "- a\n\n      - b"), :prose) == ["a"]
  expect texts("- a\n      - b", :prose) == ["a", "b"]
}

test "a tab goes to the next multiple of four columns" {
  expect texts("-\ta\n\n       b\n\n        c", :prose) == ["a", "b"]
}

test "a fence takes three marks, and may be closed up to three columns further in" {
  expect texts("~~a~~\n\n~~~\nb\n   ~~~\nc", :prose) == ["~~a~~", "c"]
}

test "a heading has one to six marks" {
  level = each(0..=7)
  expect parse("{"#".repeat(level)} a").headings.size == if 1 <= level <= 6 { 1 } else { 0 }
}

test "a quotation runs on to a blank line or another block" {
  page = "a\n> b\nc\n     d\ne\n\nf\n- > g\n# h"
  expect texts(page, :quotation) == ["> b\nc\n     d\ne", "> g"]
  expect texts(page, :prose) == ["a", "f", "h"]
}

test "inline code ends at as many backticks as began it" {
  expect texts("a `b` c ``d ` e\nf`` g \\` h", :code) == ["`b`", "``d ` e\nf``"]
  expect texts("`a `` b` c", :prose) == [" c"]
  expect texts("```a``` b\nc", :prose) == [" b\nc"]
}

test "text in quotation marks is a quotation" {
  expect texts("a \"b\nc\" 5\" d “e “f” g” h «i» „j“ k", :quotation)
    == ["\"b\nc\"", "“e “f” g”", "«i»", "„j“"]
  expect texts("\"run `echo \"x\"` \\\"now\\\"\" a", :prose) == [" a"]
}

test "a backslash that's escaped doesn't escape the next mark" {
  expect texts("a \\\\`b`", :code) == ["`b`"]
  expect texts(`\\"a\\" b "c"`, :quotation) == [`"a\\"`, `"c"`]
}

test "code or a quotation that isn't closed ends with its block" {
  expect texts(each("a `b\nc\n\nd", "a \"b\nc\n\nd", "a “b\n- d"), :prose) == ["a ", "d"]
}

test "addresses aren't prose, but labels are" {
  page = "[a](/b_(c)) d https://e.example/f?g=h, i-j@k.example www.l.example/m [[N|o]] @p"
  expect texts(page, :address)
    == ["](/b_(c))", "https://e.example/f?g=h,", "i-j@k.example", "www.l.example/m", "N"]
  expect texts(page, :prose).join("") == "[a d    |o]] @p"
}

test "an address may have capitals and accents, and ends with its line at the latest" {
  expect texts("WWW.a.io /é/b—c [d](e\nf)", :address) == ["WWW.a.io", "/é/b", "](e\n"]
}

test "an address runs on through an emoji, but not another symbol" {
  address = "https://x.io/{each("⚠\u{fe0f}", "‼\u{fe0f}", "🚀", "👍🏽", "©")}acme"
  expect texts("{address}→b {address} c", :address) == [address, address]
}

test "a dotted name is an address if it has a hyphen, or a slash follows it" {
  page = "a-b.io. _c.d-e.fg_ h.io/i,j k.io:80/l m-n.io:80 o-1.2.tar.bz2 p..q.io/r s-t.io?u"
  expect texts(page, :address)
    == ["a-b.io", "c.d-e.fg", "h.io/i,j", "k.io:80/l", "m-n.io", "o-1.2.tar", "q.io/r", "s-t.io"]
  expect texts(
    "a.io a.io:80 a.io:/b a.io./b a-b.c a-b.mp4 a.io-b a-b..io 1.2.3.4/a a:80/b",
    :address,
  ).is_empty()
}

test "a path starts a line, or follows white space, a parenthesis or a bar" {
  expect texts("\u{feff}/a\n./b (../c) |~/d|\t//e", :address)
    == ["/a", "./b", "../c)", "~/d", "//e"]
  expect texts("a/b / c ./\nd ~/\u{a0}e .../f *~/g* ~h/i /", :address).is_empty()
}

test "links to headings are found, except in code" {
  page = "[[A b #C# `d`|e]] [[#F]] `[[G#H]]` [[I]] [[J#K\n]]"
  expect parse(page).links.map(link => "{link.page}/{page[link.start..link.end]}")
    == ["A b/C# `d`", "/F"]
}

table Token | text: Str {
  word      | "é"
  space     | " "
  tab       | "\t"
  newline   | "\n"
  tick      | "`"
  fence     | "~~~"
  quote     | "\""
  curly     | "“"
  backslash | "\\"
  open      | "[["
  close     | "]]"
  bar       | "|"
  hash      | "#"
  bullet    | "- "
  angle     | ">"
  target    | "]("
  url       | "a://"
  host      | "a-b.io"
  slash     | "/"
  dot       | "."
}

test "in any page, the spans are in order and hold every word" (tokens: List<Token>) {
  expect_every_word_held(tokens.map(token => token.text).join(""))
}

fn expect_every_word_held(page: Str) {
  var done = 0, words = 0
  for span in parse(page).spans {
    expect done <= span.start < span.end
    words += page[span.start..span.end].count("é")
    done = span.end
  }

  expect words == page.count("é")
}

fn verbatim_spans(page: Str) -> List<Span> {
  parse(page).spans.filter(span => span.kind is :code | :quotation)
}

test "an address has no more bearing on what's code or a quotation than a word has" (
  before: List<Token>,
  after: List<Token>,
) {
  address = each("https://x.io/a", "x.io/a", "x-y.io", "/a")
  (head, tail) = (before.map(token => token.text).join(""), after.map(token => token.text).join(""))
  expect verbatim_spans("{head} {address}{tail}")
    == verbatim_spans("{head} {"x".repeat(address.size)}{tail}")
}

type Tokens = List<Token> where it.size <= 24

// % stands for any text that doesn't have the mark that closes it.
table Wrapper | text: Str                 | line_start: Str | kind: Kind {
  backticks   | "`````\n%\n`````"         | "x"             | :code
  in_list     | "1. ~~~~\n   x%\n   ~~~~" | "   x"          | :code
  indented    | "    %"                   | "\t"            | :code
  block       | "> %"                     | "> "            | :quotation
  lazy        | "> %"                     | "x"             | :quotation
}

test "whatever markup is inside a block of code or a quotation, all of it stays inside" (
  tokens: Tokens,
) {
  wrapper = each(Wrapper.all)
  inside = tokens.map(token => token.text).join("").replace("\n", "\n{wrapper.line_start}")
  page = "a\n\n{wrapper.text.replace("%", "é{inside}é")}\n\nz"
  expect texts(page, :prose) == ["a", "z"] and parse(page).headings.is_empty()
  expect texts(page, wrapper.kind).join("").count("é") == page.count("é")
}

// `margin` is the column at which the text of the list item that's then open starts.
table Lead   | text: Str         | margin: Size {
  paragraph  | "a"               | 0
  item       | "- a"             | 2
  nested     | "1. a\n   - a"    | 5
  wide_item  | "-    a"          | 5
  code_item  | "-     q"         | 2
  stars      | "* * *"           | 0
  dashes     | "- - - -"         | 0
  rule_below | "- a\n___"        | 0
  rule_in    | "- a\n\n  * * *"  | 2
  bare_mark  | "- a\n##"         | 0
  code_below | "100. a\n\n    q" | 0
}

type Leads = List<Lead> where it.size <= 3

test "whatever comes before, a line is code just if it's four columns past its list item" (
  earlier: Leads,
) {
  lead = each(Lead.all)
  head = "{earlier.map(each => "{each.text}\n\n").join("")}{lead.text}\n\n"
  for extra in 0..8 {
    prose = texts("{head}{" ".repeat(lead.margin + extra)}z", :prose).join("")
    expect prose.has('z') == (extra < 4) and not prose.has('q')
  }
}

table Marks | opening: Str | closing: Str {
  straight  | "\""         | "\""
  curly     | "“"          | "”"
  angled    | "«"          | "»"
}

// % stands for a quotation.
table Context | text: Str {
  between     | "q % q"
  first       | "% q"
  last        | "q, %"
  sentence    | "...q: %."
  parentheses | "q (%) q"
  emphasis    | "*q* **%**, q"
  dashes      | "q—%—q"
  wrapped     | "q\n%\nq"
}

type Layers = List<(Marks, Context)> where 1 <= it.size <= 4

test "however quotations are nested, the prose is just what's outside them all" (layers: Layers) {
  var quotation = "q"
  for (marks, context) in layers {
    quotation = "{marks.opening}{context.text.replace("%", quotation)}{marks.closing}"
  }

  expect texts("a {quotation} b {quotation} c", :prose) == ["a ", " b ", " c"]
}

// What can make code or a quotation seem to end.
table Break | text: Str {
  wrap      | "\n"
  blank     | "\n\n"
  bullet    | "\n- "
  year      | "\n2019. "
  pipe      | "\n| "
  indent    | "\n        "
  inches    | " 27\" "
}

type Breaks = List<Break> where it.size <= 5

test "whatever breaks up code or a quotation, none of it is prose, and the blocks around it are" (
  breaks: Breaks,
) {
  (opening, closing) = each(("\"", "\""), ("“", "”"), ("„", "“"), ("«", "»"), ("`", "`"))
  inside = breaks.map(each => "{each.text}q").join("")
  prose = texts("a\n\nb {opening}q{inside}.{closing} c\n\nz", :prose)
  expect not prose.join("").has('q') and prose.first() == "a" and prose.last() == "z"
}

test "a closing mark reaches back only to the latest that's open, and not past a heading" {
  expect texts("“q\n\na\n\n“q\n\nq”\n\nb", :prose) == ["a", "b"]
  expect texts("“q\n\na\n# b\nc\n\nq”", :prose) == ["a", "b", "c"]
  expect texts("“q\n\na\n\n\"q 5\" q\"", :prose) == ["a"]
}

test "marks that pair up, inches and arrows close nothing" {
  text =
    each("`.a`/`.b`", "`+`/`-`", `sep=", "`, `("...b")`, `""`, "**\"?\"**", "5” b", `5" b`, "b » c")
  expect texts("“q\n\na\n\n{text} z", :prose).first() == "a"
}

test "a quotation may go on if its last mark, or a curly one just inside that, follows a number" {
  for (ending, goes_on) in [(`5"`, true), (`5”"`, true), (`5\”\"`, true), (`5””"`, false)] {
    expect texts("\"q {ending}\n\na\n\nq”", :prose).is_empty() == goes_on
  }
}

fn has_stray_mark(page: Str) -> Bool { texts(page, :prose).is_empty() }

test "only so much punctuation is looked through to see which way a mark faces" {
  expect has_stray_mark("é{"*".repeat(31)}`") and not has_stray_mark("é{"*".repeat(32)}`")
  for dot in [".", "\\."] {
    expect not has_stray_mark("a`{dot.repeat(31)}b") and has_stray_mark("a`{dot.repeat(31)}é")
  }
}

// A quotation mark, or something that bears on how one is read. A backslash may go at each %.
table Neighbor | text: Str {
  word         | "é"
  digit        | "2"
  space        | " "
  blank        | "\n\n"
  star         | "*"
  dot          | "."
  code         | "`é`"
  address      | "x.io/a"
  straight     | "%\""
  curly        | "%“"
  curly_end    | "%”"
  low          | "%„"
  angled       | "%«"
  angled_end   | "%»"
}

type Neighbors = List<(Neighbor, Bool)> where it.size <= 12

fn kinds_of_words(page: Str) -> List<Kind> {
  parse(page).spans.flat_map(span => List.filled(page[span.start..span.end].count("é"), span.kind))
}

test "a backslash before a quotation mark changes nothing of what any word is" (parts: Neighbors) {
  page = each("% é", "é%é", "é \"é%é", "“é\n\né\n\né %", "é “é%\n\né\n\né” é")
  plain = parts.map(((part, _)) => part.text.replace("%", ""))
  escaped =
    parts.map(((part, is_escaped)) => part.text.replace("%", if is_escaped { "\\" } else { "" }))
  expect kinds_of_words(page.replace("%", escaped.join("")))
    == kinds_of_words(page.replace("%", plain.join("")))
}

test "a link is still found in a block that's left whole, and its heading is read as any other" {
  outline = parse(each("[[A#b]] c`", "`a\n- [[A#b]]\n- c`", "a [[A#b”]] c"))
  expect outline.links.size == 1
  expect outline.span_at(outline.links[0].start)?.kind is some(:code | :quotation)
}

// ## HTML tags

table TagPair | opening: Str                    | closing: Str    | kind: Kind {
  code        | "<code>"                        | "</code>"       | :code
  shouted     | "<PRE class=\"sh\">"            | "</Pre >"       | :code
  wrapped     | "<pre\n    id=a\n>"             | "</pre\n>"      | :code
  odd_value   | "<code a='>' b = \"</code>\">"  | "</CODE>"       | :code
  quoted      | "<blockquote cite=//x.io/it's>" | "</blockquote>" | :quotation
}

test "whatever is between two tags stays inside, and what's around them is prose" (
  head: Tokens,
  tail: Tokens,
  element: TagPair,
  inner: TagPair?,
) {
  lead = each("", "# ", "- ", "| ", "a\n")
  nested = inner.map(each => "{each.opening}é{each.closing}") else ""
  inside = "é{head.map(each => each.text).join("")}{nested}{tail.map(each => each.text).join("")}é"
  whole = "{element.opening}{inside}{element.closing}"
  page = "{lead}a{whole} y\nz\n# b"
  expect texts(page, element.kind) == [whole]

  // A heading or a table row still ends with its line.
  is_one_line = (lead == "# " or lead == "| ") and not whole.has('\n')
  rest: List<Text> = if is_one_line { [" y", "z", "b"] } else { [" y\nz", "b"] }
  expect texts(page, :prose)[0].ends_with("a") and texts(page, :prose)[1..] == rest
  expect parse(page).headings.size == if lead == "# " { 2 } else { 1 }

  unclosed = "{element.opening}{inside}\n\n# é\n"
  expect texts("{lead}a{unclosed}", element.kind) == [unclosed]
}

test "a tag in code or a quotation starts nothing" {
  tag = each("<code>", "<blockquote>")
  place = each("`%`", "```\n%\n```", "    %", "> %", "> q\n%", "\"%\"", "“q\n%”", "<pre>%</pre>")
  expect texts("a\n\n{place.replace("%", tag)}\n\nz", :prose) == ["a", "z"]
}

test "other HTML is prose" {
  page = "a {each("<b>", "<preview>", "<code-x>", "< pre>", "</code>", "<pre", "<pre b <i>")} z"
  expect texts(page, :prose) == [page]
}

test "a tag opens after a stray closing mark, or in a link's heading" {
  front = each("“a\n\nb” <pre>", "a`\n<pre>", "[[#a <pre>]]")
  prose = texts("{front}{each(" ", "\n\n")}q</pre>\n\nz", :prose)
  expect not prose.join("").has('q') and prose.last() == "z"
}

test "a tag that's never closed doesn't hide the end of the quotation that it's in" {
  expect texts("a\n\n“q\n\nq {each("<code>", "<blockquote>")} q”", :prose) == ["a"]
}

test "a link is found in a blockquote, but not in code" {
  page = "<code>[[A#b]]\n\n[[A#b]]</code> <blockquote>[[C#d]]\n\n[[E#f]]{each("", "</blockquote>")}"
  expect parse(page).links.map(link => link.page) == ["C", "E"]
}

test "however tags are scattered, the spans are in order and hold every word" (
  parts: List<(Token, Token, TagPair, Bool)>,
) {
  var page = ""
  for (first, second, pair, opens) in parts {
    page += "{first.text}{second.text}{if opens { pair.opening } else { pair.closing }}"
  }

  expect_every_word_held(page)
}

// ## Labels

// The text from the start of each link up to its label.
fn link_fronts(page: Str) -> List<Text> {
  parse(page).label_starts(page, 0).map((link, label) => "{page[link..label]}")
}

test "a label starts after a link's bracket, or after its target" {
  expect link_fronts("[a](b) [[C|d]] [[E#f g|h]]") == ["[", "[[C|", "[[E#f g|"]
  expect link_fronts("[[C|d]](e)") == ["[[C|"]
}

test "a label may have brackets, code or a line break" {
  expect link_fronts(each("[a [b] c](d)", "[a `]` c](d)", "[a \\] c](d)", "[a\nb](d)")) == ["["]
}

test "other brackets start no label" {
  page =
    each("[a] (b)", "[a][b]", "[a", "a](b)", "[[A#b]]", "\\[a](b)", "[a `](b)`", "[[A\n|b]] \\")
  expect link_fronts(page).is_empty()
}

import ./link_model { is_alike }

// Plans the page Home, in a wiki whose only other page is Guide.
fn planned(from: Str, to: Str, text: Str, keep: Str = "", article: Article? = none) -> Plan {
  excepted = exceptions.parse(keep.lines()) catch _ { panic("the tests' exceptions are valid") }
  rename = Rename { from: Term(from), to: Term(to), exceptions: excepted, article }
  guide = "# Acme setup\n## The \"Acme\" way of ACME\n```\n# Acme comment\n```"
  var known = Headings()
  known.learn("Guide", guide, rename.plan("Guide", guide, Headings()).edits)
  known.learn("Home", text, rename.plan("Home", text, Headings()).edits)
  rename.plan("Home", text, known)
}

fn renamed(from: Str, to: Str, text: Str, keep: Str = "", article: Article? = none) -> Text {
  edits.apply_to_text(text, planned(from, to, text, keep, article).edits)
}

test "prose and headings change, and nothing around them" {
  expect renamed("Acme", "Nimbus", "# ACME  \r\n\r\n- é acme,\t*Acme*'s Acmes\r\n| Acme |")
    == "# NIMBUS  \r\n\r\n- é nimbus,\t*Nimbus*'s Acmes\r\n| Nimbus |"
}

test "code, quotations and addresses are left, and listed" {
  page = "```\nacme acme\n```\n> Acme\n\n`acme` “Acme” [[Acme]]\nhttps://x.example/acme"
  plan = planned("Acme", "Nimbus", page)
  expect plan.edits.is_empty()
  expect plan.left.map(left => (left.line_number, left.reason)) == [
    (2, :in_code),
    (4, :in_quotation),
    (6, :in_code),
    (6, :in_quotation),
    (6, :in_address),
    (7, :in_address),
  ]
}

test "a mark that opens a quotation isn't taken to close an earlier one" {
  page = each(`"He said "Acme" to me"`, `A 3½" disk, and "Acme rocks"`, `"Good” and "Acme rocks"`)
  expect renamed("Acme", "Nimbus", page) == page
}

test "code or a quotation that seemed to end too soon is left up to its closing mark" {
  page = each(
    "She said \"we chose it in\n2019. Acme was cheap\" and left.",
    "He wrote: \"Do this:\n- install Acme\n- run Acme\"",
    "“One.\n\nAcme two.\n\nAcme three.”",
    "\"The 27\" Acme monitor is great,\" she said.",
    "Run `cat log\n| acme parse` and then `acme stop`.",
    "Run `cat\n    log\nacme` now.",
    "“Roses\n    are red,\nAcme\n    is blue.”",
  )
  expect renamed("Acme", "Nimbus", page) == page
}

test "indented code stays after a horizontal rule, and right after a bullet" {
  page = each("* * *\n\n    acme run", "- a\n---\n\n    acme run", "-     acme get\n      acme run")
  expect renamed("Acme", "Nimbus", page) == page
}

test "a link changes just as its heading does" {
  expect renamed("Acme", "Nimbus", "[[Guide#acme  Setup|Acme]] [[#On Acme]]\n# On Acme")
    == "[[Guide#nimbus  Setup|Nimbus]] [[#On Nimbus]]\n# On Nimbus"
  expect renamed("Acme", "Nimbus", "[[Guide#The \"Acme\" way of ACME]]")
    == "[[Guide#The \"Acme\" way of NIMBUS]]"
}

test "a link finds its heading in any case outside ASCII too, however its accents are encoded" {
  expect renamed("Acme", "Nimbus", "# Acme Straße é\n[[#Acme STRASSE E\u{301}]]")
    == "# Nimbus Straße é\n[[#Nimbus STRASSE E\u{301}]]"
}

test "a link to anything else is left" {
  plan = planned(
    "Acme",
    "Nimbus",
    each("[[Guide#Acme comment]]", "[[Gone#Acme setup]]", "[[#Acme setup]]"),
  )
  expect plan.edits.is_empty() and plan.left.map(left => left.reason) == [:no_heading]
}

test "the old term is left where it's part of the new one" {
  expect renamed("Acme", "Acme Cloud", "Acme, acme cloud, **Acme** Cloud, Acme\nCloud, Acme Clouds")
    == "Acme Cloud, acme cloud, **Acme** Cloud, Acme\nCloud, Acme Cloud Clouds"
  expect renamed("Acme", "New Acme", "Acme or New Acme") == "New Acme or New Acme"
}

test "a replacement isn't searched again" {
  expect renamed("Acme Cloud", "Acme", "Acme Cloud Cloud") == "Acme Cloud"
  expect renamed("go go", "run", "go go go") == "run go"
}

test "a rename may change only the case" {
  expect planned("Github", "GitHub", "Github GitHub github GITHUB").edits
    == [Edit { at: 0, before: "Github", after: "GitHub" }]
}

test "a term may be wrapped over lines, but not over blocks or emphasis" {
  expect renamed("Acme Cloud", "Sky", "a Acme\nCloud b\n# Acme\nCloud") == "a Sky b\n# Acme\nCloud"
  expect planned("Acme Cloud", "Sky", "*Acme* Cloud").left.map(left => left.reason) == [:split]
}

table Word | text: Str {
  acme     | "Acme"
  cloud    | "cloud"
  other    | "x"
  newline  | "\n"
  code     | "`"
}

test "renaming again changes nothing, when the new term contains the old" (words: List<Word>) {
  to = each("Acme Cloud", "Cloud Acme", "Acme x Acme")
  once = renamed("Acme", to, words.map(word => word.text).join(" "))
  expect renamed("Acme", to, once) == once
}

const growing_terms: List<(Text, Text)> = [
  ("Acme", "Acme Cloud"),
  ("Acme", "3 Acme 3"),
  ("Acme", "My-Acme Inc."),
  ("Acme", "1. Acme"),
  ("Acme", "Acme WWW"),
  ("C++", "C++ Pro"),
  (".NET", "New .NET"),
  ("Café", "Café Cloud"),
  ("雲", "My 雲 Cloud"),
]

// What may stand next to a mention, with commas between.
const neighbors = ", ,x,17,é,.,.x,x_,-x.io,x.io-,@x.io,x@,://x,\",\n,雲, cloud"

test "whatever is next to a mention, a second campaign doesn't replace it again" {
  (from, to) = each(growing_terms)
  for left in neighbors.split(',') {
    for right in neighbors.split(',') {
      once = renamed(from, to, "{left}{from}{right}")
      expect renamed(from, to, once) == once
    }
  }
}

type Syllable = go | on
type Phrase = List<Syllable> where it.size <= 2
type Sentence = List<Syllable> where it.size <= 8

fn spoken(syllables: [Syllable]) -> Text { syllables.map(each => each.name).join(" ") }

test "however the new term contains the old, a second campaign changes nothing" (
  head: Phrase,
  middle: Phrase,
  tail: Phrase,
  sentence: Sentence,
) {
  from = "go {spoken(middle)}"
  to = "{spoken(head)} {from} {spoken(tail)}"
  once = renamed(from, to, spoken(sentence))
  expect renamed(from, to, once) == once
}

test "a mention is left and listed if the new term would run into its neighbor" {
  (from, to, passage, reason) = each(
    ("C++", "C++ Pro", "C++17", Reason.would_blend),
    ("Café", "Café Cloud", "Café@x.io", :in_address),
    ("雲", "雲 Cloud", "雲@x.io", :would_blend),
    ("FC Köln", "1. FC Köln", "FC Köln", :would_blend),
  )
  page = "{passage} or {from}"
  expect renamed(from, to, page) == "{passage} or {to}"
  expect planned(from, to, page).left.map(left => left.reason) == [reason]
}

test "a mention is left if the new term would run into another that's left" {
  expect renamed("C++", "(New) C++ Pro", "C++C++17") == "C++C++17"
}

test "a mention is left if the new term's end and the next word would spell the old term" {
  page = each("Acme Cloud cloud storage", "Acme Cloud by Acme cloud storage")
  plan = planned("Acme Cloud", "Acme Cloud by Acme", page)
  expect plan.edits.is_empty() and plan.left.map(left => left.reason) == [:would_blend]
}

test "a new term that's already there isn't torn apart" {
  expect renamed("go go", "on go go go", "on go go go go") == "on go go go go"
}

test "a long row of mentions that would each run into the next is left in good time" {
  page = "{"C++".repeat(10_000)}17"
  expect renamed("C++", "C++ Pro", page) == page
}

test "nothing else is left for fear of a second replacement" {
  expect renamed("C++", "C++ Pro", "C++ Programs") == "C++ Pro Programs"
  expect renamed("C++", "Rust", "C++17") == "Rust17"
  expect renamed("Acme", "Acme İş", "acme") == "acme i\u{307}ş"
}

// In each piece, @ stands for a mention that has to change.
table Piece | text: Str {
  sentence  | "Use @, é not Acmes.  \r\n@"
  heading   | "## @ `Acme`"
  list      | "- @\n  1. \"Acme\n     Acme\" @"
  row       | "| @ | [@](/Acme) | [[Acme|@]] |"
  fenced    | "```\nAcme\n\n~~~\n# Acme\n```"
  in_list   | "- @\n  ~~~\n  Acme\n\n  ~~~"
  indented  | "@:\n\n    Acme\n\tAcme"
  quoted    | "> Acme\nAcme\n> ```"
  unclosed  | "@ “Acme\nAcme"
}

type Pieces = List<Piece> where it.size <= 32

test "in any mix of blocks, exactly the mentions in prose change" (pieces: Pieces) {
  page = pieces.map(piece => piece.text).join("\n\n")
  to = each("Nimbus", "Acme Cloud")
  expect renamed("Acme", to, page.replace("@", "Acme")) == page.replace("@", to)
}

// ## Headings

test "a heading that's left is left whole, with any link in it" {
  page = "# Acme\n# Acme [[#Acme]]\n# Nimbus [[#Nimbus]]"
  expect renamed("Acme", "Nimbus", page) == "# Nimbus\n# Acme [[#Acme]]\n# Nimbus [[#Nimbus]]"
}

test "only the page's own headings can take a name" {
  expect renamed("Acme", "Nimbus", "# Acme\n```\n# Nimbus\n```\n> # Nimbus").starts_with("# Nimbus")
  expect renamed("Plain", "Acme", "# Plain setup") == "# Acme setup"
}

test "exactly the headings whose new name is another's are left" (names: link_model.Names) {
  (from, to) = each(("Acme", "Nimbus"), ("Acme", "Acme Cloud"), ("Acme Cloud", "Acme"))
  lines = link_model.heading_page(names).lines().map(line => "{line}\n")
  wanted = lines.map(line => renamed(from, to, line))
  var expected = ""
  for i, line in lines {
    var is_left = false
    for j, other in lines {
      if is_alike(line, other) { continue }
      if is_alike(wanted[i], other) or is_alike(wanted[i], wanted[j]) { is_left = true }
    }

    expected += if is_left { line } else { wanted[i] }
  }

  expect renamed(from, to, lines.join("")) == expected
}

// ## Addresses

test "an address doesn't cut a word in two" {
  page = each("acme_client-v2.tar.gz", "my-notes.txt_acme", "Acmeé-docs.io")
  expect planned("Acme", "Nimbus", page) == Plan {}
}

test "an escaped quotation mark after an address doesn't expose the next quotation" {
  page = "Type \\\"go {each("https://x.io/a", "x.io/a", "/a")}\\\" for \"Acme\""
  expect renamed("Acme", "Nimbus", page) == page
}

test "an e-mail address stays though it has an accent or an apostrophe" {
  address = each("acme-büro@example.de", "acme-o'neil@example.com", "josé@acme-müller.de")
  expect renamed("Acme", "Nimbus", "Acme: {address}") == "Nimbus: {address}"
}

test "a mention that runs into an address is left, and listed" {
  plan = planned("Acme Cloud", "Sky", each("Acme cloud-docs.io", "/srv/acme cloud"))
  expect plan.edits.is_empty() and plan.left.map(left => left.reason) == [:in_address]
}

test "the new term is only seen across an address if it may have one" {
  expect renamed("Acme", "Acme Cloud", "Acme cloud@x.io") == "Acme Cloud cloud@x.io"
  to = each("Acme (acme.io/cloud)", "Acme Cloud.io", "Acme /cloud", "Acme Go@Home")
  once = renamed("Acme", to, "Acme/Globex")
  expect once == "{to}/Globex" and renamed("Acme", to, once) == once
}

// The types below build addresses as README.md defines them.
table Part | text: Str {
  term     | "acme"
  shouted  | "ACME"
  word     | "docs"
  number   | "v2"
  dashed   | "my-acme"
}

table Ending | text: Str {
  common     | "com"
  short      | "io"
  term       | "Acme"
}

table Root | text: Str {
  top      | "/"
  here     | "./"
  parent   | "../"
  home     | "~/"
}

data Host { first: Part, more: List<Part>, ending: Ending }

type Address =
  | hyphenated(Host, is_term_first: Bool)
  | with_slash(Host, port: u16?, steps: List<Part>)
  | path(Root, steps: List<Part>)

fn Host.text(self) -> Text {
  "{@first.text}.{@more.map(each => "{each.text}.").join("")}{@ending.text}"
}

// Each has a mention of Acme.
fn Address.text(self) -> Text {
  match self {
    :hyphenated(host, true) => "acme-{host.text()}"
    :hyphenated(host, false) => "{host.first.text}-acme-{host.text()}"
    :with_slash(host, none, steps) => "{host.text()}/{path_of(steps)}"
    :with_slash(host, some(number), steps) => "{host.text()}:{number}/{path_of(steps)}"
    :path(root, steps) => "{root.text}{path_of(steps)}"
  }
}

fn path_of(steps: [Part]) -> Text { "{steps.map(step => "{step.text}/").join("")}acme" }

// % stands for the address, and @ for a mention that has to change.
table Setting | text: Str {
  page_start  | "% @"
  line_start  | "@\r\n%\r\n@"
  sentence    | "Get @ at %. @ is there."
  wide_space  | "@\u{a0}%\u{a0}@"
  parentheses | "@ (%), @"
  cell        | "|@|%|@|"
  item        | "- %\n- @"
  label       | "[[Guide|%]]@"
  before_code | "%`Acme`@"
  heading     | "# %\n# @ at %\n[[#%]] [[#@ at %]]"
}

test "an address stays and is listed, and the prose around it changes" (address: Address) {
  page = each(Setting.all).text.replace("%", address.text())
  before = page.replace("@", "Acme")
  expect renamed("Acme", "Nimbus", before) == page.replace("@", "Nimbus")
  expect planned("Acme", "Nimbus", before).left.any(left => left.reason is :in_address)
}

table Name   | text: Str {
  ascii      | "jo"
  accent     | "josé"
  combining  | "jose\u{301}"
  capital    | "Österreich"
  cyrillic   | "иван"
  apostrophe | "o'neil"
}

test "an e-mail address stays, whoever it's named for" (first: Name, last: Name, host: Name) {
  address = "{first.text}+acme-{last.text}@{host.text}-acme.de"
  page = each(Setting.all).text
  expect renamed("Acme", "Nimbus", page.replace("@", "Acme").replace("%", address))
    == page.replace("@", "Nimbus").replace("%", address)
}

// ## Exceptions

// In `page`, each @ is a mention of Acme that has to change.
fn expect_renamed(keep: Str, page: Str) {
  expect renamed("Acme", "Nimbus", page.replace("@", "Acme"), keep) == page.replace("@", "Nimbus")
}

fn listed(plan: Plan) -> List<(Int, Reason)> {
  plan.left.map(left => (left.line_number, left.reason))
}

test "a phrase keeps the mentions that it overlaps, within one block" {
  expect_renamed(
    "phrase Acme Corp\nphrase Corp and Acme",
    each(
      "@ ACME corp and acme, @ Corporation",
      "- _Acme_\r\n  **Corp** @\n- Corp",
      "# @\nCorp @\n\nCorp @\n| Corp |",
      "[Acme Corp](/x) [[Guide|Acme Corp]] @ `Corp`",
    ),
  )
}

test "a phrase keeps a mention that it only partly overlaps, and none that it only touches" {
  page = "Acme Cloud Ltd, Acme Cloud, (Acme Cloud)"
  expect renamed("Acme Cloud", "Sky", page, "phrase Cloud Ltd\nphrase (\nphrase )")
    == "Acme Cloud Ltd, Sky, (Sky)"
}

test "a phrase may reach across markup" {
  phrase =
    each("Acme [[Corp#x|Ltd]]", "[[Legal|Acme]]", "| Acme |", "Acme `1`", "Acme <pre>a\n\nb</pre>")
  expect_renamed("phrase {phrase.replace("\n", " ")}", "{phrase} @")
}

test "a mention that a phrase keeps is listed as kept, unless it's in code or the like" {
  page = "Acme Corp\n`Acme Corp`\n“Acme Corp”\n/srv/acme corp\n[[#Acme Corp]]\n# Acme Corp"
  expect listed(planned("Acme", "Nimbus", page, "phrase Acme Corp"))
    == [(1, :kept), (2, :in_code), (3, :in_quotation), (4, :in_address), (5, :kept), (6, :kept)]
}

test "a link stays as far as its heading does, whatever phrase is around it" {
  keep = "phrase Acme Corp\nphrase #acme\nphrase see [[#Acme]] or Acme"
  expect_renamed(keep, "# @ by Acme Corp\n# @\n[[#@ by acme  corp]] see [[#@]] or Acme")
}

test "a heading's new name is what it would really become" {
  keep = "phrase Acme Corp"
  expect_renamed(keep, "# @ by Acme Corp\n# Nimbus by Nimbus Corp\n# Acme Corp\n# Nimbus Corp")
  expect_renamed(keep, "# Acme by Acme Corp\n# Nimbus by Acme Corp\n[[#Acme by Acme Corp]]")
}

test "a mention is left if the new term would run into one that's kept" {
  plan = planned("C++", "(New) C++ Pro", "C++C++ Builder", "phrase C++ Builder")
  expect plan.edits.is_empty() and listed(plan) == [(1, :kept), (1, :would_blend)]
}

test "a page is named exactly, or by how its name begins" {
  expect_renamed("page {each("Home", "Home*", "Ho*", "*")}", "Acme")
  expect_renamed("page {each("home", "Hom", "Homes*", "*me", "H*e", "Home#Acme")}", "@")
  expect_renamed("section {each("Guide", "home")}#Acme", "# @")
}

test "a section is kept up to the next heading with as many marks or fewer" {
  expect_renamed(
    "section H*#old  DAYS",
    each(
      "@\n## Old days\nAcme\n### Acme\nAcme\n## @\n### @\n# old days\n## Acme",
      "## Old days\n### Old days\n### Acme\n- #\t@",
      "# Old days\n```\n# x\n```\n> # y\n\n<pre>\n# z\n</pre>\n#\n#Acme\n # @",
      "`# Old days`\n@\n# Old days and @\n@",
    ),
  )
}

test "in a kept part, only a link's heading changes, and nothing is listed" {
  part = "# Acme past\nAcme: [[Guide#@ setup|Acme]] `acme` [[Gone#Acme]]\n\n> Acme\n"
  page = "{part}# `acme` [[#Acme past]]"
  expect_renamed(each("page Home", "section *#Acme past"), page)
  before = page.replace("@", "Acme")
  expect planned("Acme", "Nimbus", before, "page Home").left.is_empty()
  expect listed(planned("Acme", "Nimbus", before, "section *#Acme past"))
    == [(5, :in_code), (5, :no_heading)]
}

test "a kept heading isn't listed even if its link would give it another's name" {
  page = "# [[Guide#Acme setup]]\n# [[Guide#Nimbus setup]]"
  expect planned("Acme", "Nimbus", page, "page Home") == Plan {}
}

test "a kept heading keeps its name from others, and wants no new one" {
  expect_renamed("section *#Acme", "# Acme\n# Nimbus\n@")
  page = "# Acme\n# Acme Cloud"
  expect listed(planned("Acme Cloud", "Acme", page, "section *#Acme")) == [(2, :name_taken)]
}

test "a link follows a heading whose name is only kept on another page" {
  expect_renamed("section Ho*#Acme setup", "[[Guide#@ setup]]")
}

test "of headings that share a name, one may be kept, and a link does as the first does" {
  expect_renamed(
    "section *#Old",
    each("# @\n# Old\n## Acme\n[[#@]]\n# New\n[[#@]]", "# Old\n## Acme\n# @\n[[#Acme]]"),
  )
}

// ## Articles

// In `page`, each @ is a mention of Acme that has to change, and each % an "an" that has to.
fn expect_fitted(page: Str, keep: Str = "") {
  expect renamed("Acme", "Nimbus", page.replace("@", "Acme").replace("%", "an"), keep, :a)
    == page.replace("@", "Nimbus").replace("%", "a")
}

test "an article changes with its mention, and only if one has been chosen" {
  expect_fitted("% @, a @, an old @, an Nimbus")
  expect renamed("Acme", "Nimbus", "an Acme, a Acme") == "an Nimbus, a Nimbus"
}

test "an article stays if its mention is left" {
  expect_fitted(
    "an Acme Corp, an acme-docs.io, % @\n# Old\nan Acme",
    "phrase Acme Corp\nsection *#Old",
  )
  (from, to, page) = each(
    ("Acme Cloud", "Sky", "an **Acme** Cloud"),
    ("Acme", "Acme Cloud", "an Acme Cloud"),
    ("C++", "C++ Pro", "an C++17"),
    ("Github", "GitHub", "an GitHub"),
    ("Acme", "Nimbus", "[[Gone#an Acme]]"),
  )
  expect renamed(from, to, page, article: :a) == page
}

test "a phrase that covers only an article doesn't keep it" {
  expect_fitted("get % @", "phrase get an")
}

test "an article changes in a heading, and in the links to it" {
  expect_fitted("# Get % @\n[[#get  % @]] % [[#Get % @|@]] an [[Guide#@ setup]]")
}

test "in a kept section, only an article in a link's heading changes" {
  expect_fitted("# % @\n# Old\nan [[#% @|Acme]]", "section *#Old")
}

test "a heading's article is part of the name that it would get" {
  expect_fitted(each("# an Acme\n# a Nimbus\n[[#an Acme]]", "# an Acme\n# a Acme"))
  expect_fitted("# % @\n# an Nimbus\n[[#% @]]")
}

test "a later rename leaves a link's article if the mention was part of an earlier replacement" {
  rename = Rename { from: Term("big Acme"), to: Term("Acme"), article: :a }
  guide = "# an big Acme"
  var known = Headings()
  known.learn("Guide", guide, rename.plan("Guide", guide, Headings()).edits)
  trail = Trail("[[Guide#an big big Acme]]", [Edit { at: 15, before: "big Acme", after: "Acme" }])
  expect rename.plan("Home", trail.text(), known).edits.size == 2
  expect rename.plan_links("Home", trail, trail.text(), known).edits.is_empty()
}

test "a mention is left if its new article would help to spell the old term" {
  (from, to, passage) = each(("Plan A", "Plan A Plus", "plan an Plan A"), ("A", "A Plus", "an A"))
  page = "{passage} or {from}"
  expect renamed(from, to, page, article: :a) == "{passage} or {to}"
  expect planned(from, to, page, article: :a).left.map(left => left.reason) == [:would_blend]
}

type Particle = go | a | an
type Particles = List<Particle> where it.size <= 1
type Chant = List<Particle> where it.size <= 6

fn chanted(particles: [Particle]) -> Text { particles.map(each => each.name).join(" ") }

test "however the terms contain articles, a second campaign replaces nothing again" (
  head: Particles,
  first: Particle,
  second: Particles,
  tail: Particles,
  chant: Chant,
) {
  from = "{first.name} {chanted(second)}"
  to = "{chanted(head)} {from} {chanted(tail)}"
  article = each(Article.all)
  made = planned(from, to, chanted(chant), article: article).edits
  once = edits.apply_to_text(chanted(chant), made)
  expect renamed(from, to, once, article: article) == once

  // With another choice, it may be safe to replace a mention that the first campaign left.
  for again in planned(
    from,
    to,
    once,
    article: each(none, some(Article.a), some(Article.an)),
  ).edits {
    expect edits.reversed(made).all(each => each.end() <= again.at or again.end() <= each.at)
  }
}

// The page with each article made "a" that comes just before a mention.
fn fitted(page: Str, from: Str = "Acme", to: Str = "Nimbus") -> Text {
  found = misfits(:a, Term(from), Term(to), page, markup.parse(page))
  edits.apply_to_text(page, found.values().sorted_by(each => each.at))
}

test "white space, emphasis and the start of a link may come before the mention" {
  page = each(
    "% Acme",
    "%\t\u{a0} acme's",
    "- %  \r\n  Acme",
    "*%* __Acme__",
    "**%\nAcme**",
    "% [Acme](/x)",
    "% **[_Acme_ [beta]\nkey](/x)**",
    "% [[Guide#an Acmes| *Acme*]]",
    "[% Acme](/x) [[Guide|% Acme]] [[Guide#% Acme]]",
    "# % Acme\n| % Acme |",
  )
  expect fitted(page.replace("%", "an")) == page.replace("%", "a")
}

test "an article stays if anything else comes between it and the mention" {
  page = each(
    "an old Acme",
    "an (Acme), an, Acme, an-Acme, an 'Acme', an `x` Acme, an ~~Acme~~",
    "an [Acme] box, an \\[Acme](/x), an ![Acme](/x), [an](/x) Acme",
    "an [[Guide#Acme]], an [[Acme]], [[Guide#an|Acme]], [[Guide#an]] Acme",
    "| an | Acme |",
  )
  expect fitted(page) == page
}

test "an article stays if the mention is in another block" {
  page =
    each("an\n\nAcme", "# an\nAcme", "an\n# Acme", "* an\n* Acme", "an\n***\nAcme", "an\n> Acme")
  expect fitted(page) == page
}

test "an article is a whole word of prose" {
  page = each(
    "plan Acme, ¿dónde están Acme? éan Acme, x_an Acme, x.an Acme",
    "/srv/an Acme, https://x.io/an Acme, [[an|Acme]]",
    "`an Acme` “an Acme”",
  )
  expect fitted(page) == page
}

test "a word of either term isn't an article" {
  expect fitted("an Xi An Xi An", from: "Xi An") == "a Xi An Xi An"
  expect fitted("Xi An Acme, an Acme", to: "Xi An") == "Xi An Acme, a Acme"
}

test "a term may start with an emphasis mark" {
  expect fitted("an _acme", from: "_acme") == "a _acme"
}

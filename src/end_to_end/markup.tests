// What's renamed in a page, and what's left and listed.
import server/scenarios { Peers, run_command }
import ../fake_wiki { FakeWiki }
import ./harness {
  apply, expect_ending, expect_exact_undo, expect_round_trip, keeping, left_rows, with_wiki,
}

with scenarios
with Peers = FakeWiki {}

// ## Addresses

test "an address without https:// is left, and listed once" {
  rest = each(
    "from git.example.com/acme/server, sign in at acme-docs.example.com and look in /srv/acme/logs.",
    "|~/acme/a| (./acme) ../acme wiki.example.com:8080/acme acme-logo.png |",
  )
  start = if rest.ends_with("|") { "|" } else { "Get" }
  (before, after) = ("{start} Acme {rest}", "{start} Nimbus {rest}")
  expect_round_trip("Acme Nimbus", before, after, 1, rows: [
    "1 - {before}",
    "1 + {after}",
    "1 left (address or page name): {before}",
  ])
}

test "a slash or a hyphen in prose doesn't make an address" {
  before = "Acme/Globex, Globex/Acme, Acme / Acme, Acme-based, Acme-2.0"
  after = "Nimbus/Globex, Globex/Nimbus, Nimbus / Nimbus, Nimbus-based, Nimbus-2.0"
  expect_round_trip("Acme Nimbus", before, after, 6, rows: ["1 - {before}", "1 + {after}"])
}

test "a product with a dot in its name can be renamed" {
  rest = "has its guide at acme.io/guide."
  expect_round_trip("Acme.io Nimbus", "Acme.io {rest}", "Nimbus {rest}", 1, rows: [
    "1 - Acme.io {rest}",
    "1 + Nimbus {rest}",
    "1 left (address or page name): Acme.io {rest}",
  ])
}

test "an address in a heading stays, and so does its copy in a link" {
  pages: List<(Text, Text)> = [
    ("G", "# /srv/acme\n# Acme in /srv/acme\n"),
    ("H", "[[G#/srv/acme]] [[G#Acme in /srv/acme]]\n"),
  ]
  with_wiki(pages, () => {
    run = run_command(apply)
    expect Peers.text("G") == "# /srv/acme\n# Nimbus in /srv/acme\n"
    expect Peers.text("H") == "[[G#/srv/acme]] [[G#Nimbus in /srv/acme]]\n"
    expect run.exit_code == 0 and run.stdout.ends_with("Made 2 replacements in 2 pages.\n")
    expect_exact_undo(pages)
  })
}

test "an address runs on through an emoji, though a word ends at one" {
  (before, after) = ("See https://x.io/🚀acme and 🚀Acme.", "See https://x.io/🚀acme and 🚀Nimbus.")
  expect_round_trip("Acme Nimbus", "{before}\n", "{after}\n", 1, rows: [
    "1 - {before}",
    "1 + {after}",
    "1 left (address or page name): {before}",
  ])
}

// ## Quotations and code

test "a quotation is left though its marks have backslashes, and an inch mark opens none" {
  page = `He said \"Acme is great\" of @.` + "\n\n" + `A 12\" @ pipe.` + "\n"
  with_wiki([("P", page.replace("@", "Acme"))], () => {
    run = run_command(apply)
    expect Peers.text("P") == page.replace("@", "Nimbus")
    expect run.exit_code == 0 and left_rows(run.stdout) == ["1 left (quotation)"]
  })
}

test "code in HTML tags is left and listed" {
  page = "Run <code>acme up</code> for @.\n\n<PRE class=\"sh\">\nacme install\n\n# Acme\n</PRE>\n\n"
    + "@ has a `<pre>` tag, says @.\n"
  with_wiki([("P", page.replace("@", "Acme"))], () => {
    run = run_command(apply)
    expect Peers.text("P") == page.replace("@", "Nimbus")
    expect left_rows(run.stdout) == ["1 left (code)", "4 left (code)", "6 left (code)"]
    expect run.exit_code == 0 and run.stdout.ends_with("Made 3 replacements in 1 page.\n")
  })
}

test "tags nest, and one that's never closed runs to the end of the page" {
  page = "<blockquote>A<blockquote>Acme</blockquote>Acme</blockquote> @\n\n<code>Acme\n\nAcme\n"
  with_wiki([("P", page.replace("@", "Acme"))], () => {
    run = run_command(apply)
    expect Peers.text("P") == page.replace("@", "Nimbus")
    expect left_rows(run.stdout) == ["1 left (quotation)", "3 left (code)", "5 left (code)"]
    expect run.exit_code == 0 and run.stdout.ends_with("Made 1 replacement in 1 page.\n")
  })
}

// ## Emoji

test "a term or a phrase is found directly after an emoji or a long vowel, but not an accent" {
  page = "## ⚙\u{fe0f}@\n⚠\u{fe0f}formerly Acme, ℹ\u{fe0f}@, 1\u{fe0f}\u{20e3}@, サーバー@, "
    + "cafe\u{301}Acme\n"
  with_wiki([("P", page.replace("@", "Acme"))], () => {
    run = run_command(keeping("phrase formerly Acme"))
    expect Peers.text("P") == page.replace("@", "Nimbus")
    expect_ending(run, 0, [
      "Kept 1 mention: phrase formerly Acme",
      "Made 4 replacements in 1 page.",
    ])
  })
}

test "the new term is found directly after an emoji, so the old one inside it stays" {
  with_wiki([("P", "⚠\u{fe0f}Acme Cloud\n")], () => {
    expect run_command("rename Cloud 'Acme Cloud' --record r --apply").exit_code == 0
    expect Peers.history["P"].size == 1
  })
}

// Links such as [label](#anchor), which never change, and are reported if they break.
import server/scenarios { Peers, run_command }
import ../fake_wiki { FakeWiki }
import ./harness { apply, broken_rows, preview, undo, with_wiki }
import ./mishaps { run_despite }

with scenarios
with Peers = FakeWiki {}

test "a link to an anchor is reported if a rename or an undo parts it from its heading" {
  links = "(#whats-acme) [x](#other) [y](#acme-gone)"
  with_wiki([("P", "[Acme intro]{links}\n# What's Acme?\n# Other\n")], () => {
    for command in [preview, apply] {
      run = run_command(command)
      expect broken_rows(run.stdout) == ["(#whats-acme) in P, line 1"]
      expect run.exit_code == 3 and run.stdout.contains(" 2 replacements in 1 page.")
    }

    expect Peers.text("P") == "[Nimbus intro]{links}\n# What's Nimbus?\n# Other\n"
    mended = "[Nimbus intro]{links.replace("whats-acme", "whats-nimbus")}"
    Peers.write("P", "{mended}\n# What's Nimbus?\n# Other\n")
    run = run_command(undo)
    expect Peers.text("P") == "{mended}\n# What's Acme?\n# Other\n"
    expect broken_rows(run.stdout) == ["(#whats-nimbus) in P, line 1"]
    expect run.stdout.ends_with("Made 1 replacement in 1 page.\nSkipped 1 passage.\n")
    expect run.exit_code == 3
  })
}

test "a later run reports a parted anchor until a colleague mends the link or the heading" {
  with_wiki([("P", "# Acme\n[a](#acme)")], () => {
    expect run_command(apply).exit_code == 3
    Peers.write("P", "New.\n\n# Nimbus\n[a](#acme)")
    expect broken_rows(run_command(apply).stdout) == ["(#acme) in P, line 4"]
    Peers.write("P", each("# Nimbus\n[a](#nimbus)", "# Acme\n[a](#acme)"))
    expect run_command(apply).exit_code == 0
  })
}

test "an anchor isn't reported from code, from another page or if its page wasn't saved" {
  page = "# Acme\n`[a](#acme)` <code>[b](#acme)</code> [c](Q#acme) [d](#Acme)\n\n    [e](#acme)"
  with_wiki([("P", page), ("Q", "[a](#acme)"), ("R", "# Acme\n[a](#acme)")], () => {
    expect broken_rows(run_despite([("R", :locked)], apply).stdout).is_empty()
  })
}

// ## Any headings

// An anchor has the term in lower case.
table Title | text: Str     | anchor: Str {
  plain     | "@"           | "@"
  marked    | "@!"          | "@"
  spaced    | "It's @ & Co" | "its-@--co"
  joined    | "Its @--co"   | "its-@--co"
  accented  | "É_2 – @"     | "é_2--@"
  in_code   | "`Acme` @"    | "acme-@"
  unrelated | "Other"       | "other"
}

type Titles = List<(Title, Bool)> where it.size <= 4

const both_terms: List<Text> = ["Acme", "Nimbus"]

// The index of the first heading that has this anchor.
fn anchored_section(page: Str, anchor: Str) -> Size? {
  page.lines().filter(line => line.starts_with("# ")).find_where(line => {
    Title.all.any(title => both_terms.any(term => {
      line == "# {title.text.replace("@", term)}"
        and anchor == title.anchor.replace("@", term.lower_ascii())
    }))
  })
}

test "whatever the headings, a link to an anchor is reported just if it loses its section" (
  titles: Titles,
) {
  (opening, closing) = each(("", ""), ("> ", ""), ("| “", "” |"), ("", " stray`"))
  anchors = Title.all.flat_map(title => {
    both_terms.map(term => title.anchor.replace("@", term.lower_ascii()))
  })

  links = anchors.map(anchor => "{opening}[a](#{anchor}){closing}\n\n")
  headings = titles.map(((title, is_new)) => {
    "# {title.text.replace("@", if is_new { "Nimbus" } else { "Acme" })}\n"
  })

  with_wiki([("P", (links + headings).join(""))], () => {
    for command in [apply, undo] {
      before = Peers.text("P")
      run = run_command(command)
      var parted = List<Text>()
      for index, anchor in anchors {
        section = anchored_section(before, anchor) else continue
        if anchored_section(Peers.text("P"), anchor) != section {
          parted.push("(#{anchor}) in P, line {2 * index + 1}")
        }
      }

      expect broken_rows(run.stdout) == parted and (parted.is_empty() or run.exit_code == 3)
    }
  })
}

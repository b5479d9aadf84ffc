// Links in the parts that exceptions keep, and links to those parts.
import server/scenarios { CommandResult, Peers, run_command }
import ../fake_wiki { FakeWiki }
import ./harness {
  apply, broken_rows, expect_broken, expect_exact_undo, expect_nothing_saved, keeping, left_rows,
  preview, undo, with_wiki,
}
import ./mishaps { run_despite }
import ./record_files { campaign_file }

with scenarios
with Peers = FakeWiki {}

test "a kept page's link follows its heading, and a link to its heading stays" {
  pages: List<(Text, Text)> = [
    ("G", "# Acme\n"),
    ("Log/2019", "# Acme 2\nAcme: [[G#Acme|Acme]] `acme`\n"),
    ("Logbook", "Acme [[Log/2019#Acme 2]]\n"),
  ]
  with_wiki(pages, () => {
    expect run_command(keeping("page Log/*")) == CommandResult {
      stdout: """
        G
          1 - # Acme
          1 + # Nimbus
        Log/2019
          2 - Acme: [[G#Acme|Acme]] `acme`
          2 + Acme: [[G#Nimbus|Acme]] `acme`
        Logbook
          1 - Acme [[Log/2019#Acme 2]]
          1 + Nimbus [[Log/2019#Acme 2]]
          1 left (link to no heading that's renamed): Acme [[Log/2019#Acme 2]]
        Kept 3 mentions: page Log/*
        Made 3 replacements in 3 pages.

        """,
    }

    expect Peers.text("G") == "# Nimbus\n"
    expect Peers.text("Log/2019") == "# Acme 2\nAcme: [[G#Nimbus|Acme]] `acme`\n"
    expect Peers.text("Logbook") == "Nimbus [[Log/2019#Acme 2]]\n"
    expect_exact_undo(pages)
  })
}

test "a second rename goes back for a link in a kept part, though it wasn't listed" {
  log = "# Old\nAcme [[F#Acme]]\nAcme [[G#Acme]]\n"
  pages: List<(Text, Text)> = [("F", "# Acme"), ("G", "# Acme"), ("Log", log)]
  with_wiki(pages, () => {
    first = run_despite([("G", :locked)], keeping(each("page Log", "section *#Old")))
    expect left_rows(first.stdout).is_empty() and Peers.history["Log"].size == 2
    expect run_command(apply).exit_code == 0
      and Peers.text("Log") == log.replace("#Acme", "#Nimbus")
    expect_exact_undo(pages)
  })
}

test "in a rename of just the case, a link to or from a kept page changes only with its heading" {
  pages: List<(Text, Text)> = [
    ("G", "# Github\n# GitHub tips\n[[Log#Github]] [[#Github tips]]"),
    ("Log", "# Github\n[[#Github]] [[G#Github]] [[G#Github tips]]"),
  ]
  with_wiki(pages, () => {
    command = "rename Github GitHub --record r --apply"
    expect run_command(keeping(each("page Log", "section Log#github"), command)).exit_code == 0
    expect Peers.text("G") == "# GitHub\n# GitHub tips\n[[Log#Github]] [[#GitHub tips]]"
    expect Peers.text("Log") == "# Github\n[[#Github]] [[G#GitHub]] [[G#Github tips]]"
    expect_nothing_saved(command)
    expect_exact_undo(pages)
  })
}

test "a link that never led to a kept heading isn't called broken, but one in a kept page may be" {
  with_wiki([("G", "# Acme\n[[Log#Nimbus]]"), ("Log", "# Acme\n> [[G#Acme]]")], () => {
    run = run_command(keeping(each("page Log", "section Log#Acme")))
    expect broken_rows(run.stdout) == ["[[G#Acme]] in Log, line 2"] and run.exit_code == 3
    expect left_rows(run.stdout).is_empty()
  })
}

// ## A name that passes to a kept heading

const namesakes: List<(Text, Text)> = [("G", "# Acme\n# Old\n## Acme\n"), ("H", "[[G#Acme]]\n")]
const keep_old = "section *#Old"

// Renames G, and stops before H, which it has read.
fn rename_until_cut_off() {
  expect run_despite([("F", :outage)], keeping(keep_old)).exit_code == 1
  expect Peers.text("G") == "# Nimbus\n# Old\n## Acme\n" and not Peers.log.has("PUT page H")
}

test "a link that was there before its name passed to a kept heading follows its own in a later run" {
  with_wiki([namesakes[0], ("F", "Acme"), namesakes[1]], () => {
    rename_until_cut_off()
    Peers.write("H", "Now: [[G#Acme]]\n")
    expect run_command(preview).exit_code == 0 and run_command(apply).exit_code == 0
    expect Peers.text("H") == "Now: [[G#Nimbus]]\n"
    expect_exact_undo([namesakes[0], ("H", "Now: [[G#Acme]]\n")])
  })
}

test "a link is left and reported if it may have been made since its name passed to a kept heading" {
  (page, text) = each(("New", "[[G#Acme]]"), ("H", "[[G#acme]] [[G#Acme]]\n"))
  with_wiki([namesakes[0], ("F", "Acme"), namesakes[1]], () => {
    rename_until_cut_off()
    Peers.write(page, text)
    expect_broken(apply, "[[G#Acme]] in {page}")
    expect Peers.text(page) == text
  })
}

test "a link is left and reported if its page couldn't be read when its name passed to a kept heading" {
  with_wiki(namesakes, () => {
    expect run_despite([("H", :read_fails)], keeping(keep_old)).exit_code == 1
    expect_broken(apply, "[[G#Acme]] in H")
    expect Peers.history["H"].size == 1
  })
}

test "a link to a kept heading that's added to a finished page stays, and isn't reported" {
  with_wiki(namesakes, () => {
    expect run_command(keeping(keep_old)).exit_code == 0
    Peers.write("H", "[[G#Nimbus]]\n[[G#Acme]]\n")
    expect run_command(apply).exit_code == 0 and Peers.history["H"].size == 3
  })
}

test "a link that's added while the heading's page is locked follows once it's unlocked" {
  with_wiki(namesakes, () => {
    expect run_despite([("G", :locked)], keeping(keep_old)).exit_code == 3
    Peers.write("New", "[[G#Acme]]")
    expect run_command(apply).exit_code == 0
    expect Peers.text("H") == "[[G#Nimbus]]\n" and Peers.text("New") == "[[G#Nimbus]]"
  })
}

test "undo reports a link that it leads away from a kept heading of the same name" {
  with_wiki(namesakes, () => {
    expect run_command(keeping(keep_old)).exit_code == 0
    Peers.write("New", "[[G#Acme]]")
    expect_broken(undo, "[[G#Acme]] in New")
  })
}

test "whatever fails, a link follows a heading whose name passes on, or else is reported" {
  with_wiki(namesakes, () => {
    command = keeping(keep_old)
    _ = simulate(() => run_command(command))
    was_seen = scenarios.read_file(campaign_file) is some(file) and file.contains(`"page":"H"`)
    is_in_doubt = Peers.history["G"].size > 1 and not was_seen
    run = run_command(command)
    expect Peers.text("G") == "# Nimbus\n# Old\n## Acme\n"
    expect Peers.text("H") == if is_in_doubt { "[[G#Acme]]\n" } else { "[[G#Nimbus]]\n" }
    expect broken_rows(run.stdout).size == if is_in_doubt { 1 } else { 0 }
  })
}

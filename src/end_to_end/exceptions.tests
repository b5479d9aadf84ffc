// Renames with --keep.
import server/scenarios { CommandResult, Peers, run_command }
import ../fake_wiki { FakeWiki }
import ../keep_model { Place, Site }
import ./harness {
  apply, broken_rows, expect_ending, expect_exact_undo, expect_nothing_saved, keeping, kept_rows,
  left_rows, preview, to_cloud, typo_pages, undo, with_a, with_typo, with_wiki,
}
import ./mishaps { Refusals, repeat_despite, run_despite }
import ./record_files { has_record }

with scenarios
with Peers = FakeWiki {}

// ## What's kept

test "phrases keep their mentions, which are listed and counted" {
  rest = "Nimbus (formerly\nAcme) is in #acme-support.\n**Acme** Corp's `acme corp`\n"
  with_wiki([("P", "Acme is by ACME CORP, not Acme Corporation.\n{rest}")], () => {
    run = run_command(keeping("phrase Acme Corp\nphrase formerly Acme\nphrase #acme-support\n"))
    expect Peers.text("P") == "Nimbus is by ACME CORP, not Nimbus Corporation.\n{rest}"
    expect left_rows(run.stdout)
      == ["1 left (kept)", "3 left (kept)", "4 left (kept)", "4 left (code)"]
    expect_ending(run, 0, [
      "Kept 2 mentions: phrase Acme Corp",
      "Kept 1 mention: phrase formerly Acme",
      "Kept 1 mention: phrase #acme-support",
      "Made 2 replacements in 1 page.",
    ])
  })
}

test "a section is kept on every page, even if another heading has a name in it" {
  p = "# @\n## History\nAcme began.\n### Acme\n~~~\n# x\n~~~\nAcme grew.\n## Now\n@ [[#@]]\n"
  q = "## History\n### Acme\n## @\n[[#Acme]]\n"
  pages: List<(Text, Text)> = [("P", p.replace("@", "Acme")), ("Q", q.replace("@", "Acme"))]
  with_wiki(pages, () => {
    run = run_command(keeping("section *#history"))
    expect Peers.text("P") == p.replace("@", "Nimbus")
      and Peers.text("Q") == q.replace("@", "Nimbus")
    expect_ending(run, 0, ["Kept 4 mentions: section *#history", "Made 4 replacements in 2 pages."])
    expect broken_rows(run.stdout).is_empty() and run_command(apply).exit_code == 0
    expect_exact_undo(pages)
  })
}

const partly_kept = "# Acme by Acme Corp\n# Acme Corp\n# Nimbus Corp\n"
const partly_kept_links = "[[G#acme by acme corp]] [[G#Acme Corp]]\n"

test "a heading may be partly kept, and so is a link to it" {
  pages: List<(Text, Text)> = [("G", partly_kept), ("H", partly_kept_links)]
  with_wiki(pages, () => {
    run = run_command(keeping("phrase Acme Corp"))
    expect Peers.text("G") == "# Nimbus by Acme Corp\n# Acme Corp\n# Nimbus Corp\n"
    expect Peers.text("H") == "[[G#nimbus by acme corp]] [[G#Acme Corp]]\n"
    expect_ending(run, 0, ["Kept 2 mentions: phrase Acme Corp", "Made 2 replacements in 2 pages."])
    expect_exact_undo(pages)
  })
}

test "a partly kept heading is left if another has the name that it would get" {
  with_wiki([("G", "{partly_kept}# Nimbus by Acme Corp"), ("H", partly_kept_links)], () => {
    history = Peers.history
    run = run_command(keeping("phrase Acme Corp"))
    expect run.exit_code == 3 and Peers.history == history
    expect left_rows(run.stdout).has("1 left (another heading has that name)")
  })
}

test "exceptions apply afresh after a conflict" {
  with_wiki([("P", "Acme and Acme\n")], () => {
    Peers.rival_saves = [("P", "Acme and Acme Corp\n")]
    run = run_command(keeping("phrase Acme Corp", "{to_cloud} --apply"))
    expect Peers.text("P") == "Acme Cloud and Acme Corp\n"
    expect_ending(run, 0, ["Kept 1 mention: phrase Acme Corp", "Made 1 replacement in 1 page."])
    expect_exact_undo([("P", "Acme and Acme Corp\n")])
  })
}

test "whatever fails, no run changes a mention that's kept" {
  with_wiki([("A", "Acme, Acme Corp")], () => {
    first = keeping("phrase Acme Corp")
    _ = simulate(() => run_command(first))
    expect run_command(if has_record() { "{apply}" } else { first }).exit_code == 0
    expect Peers.history["A"].map(save => save.text) == ["Acme, Acme Corp", "Nimbus, Acme Corp"]
  })
}

// ## The file of exceptions

test "a later rename uses the record's exceptions, and refuses any others" {
  pages: List<(Text, Text)> = [("G", "# Acme\nAcme Corp\n"), ("Log", "Acme: [[G#Acme]]\n")]
  with_wiki(pages, () => {
    history = Peers.history
    expect run_despite([("G", :locked)], keeping("page Log\nphrase Acme Corp\n")).exit_code == 3
    expect run_command(keeping(each("page Log\n", ""))).exit_code == 2
    expect Peers.history == history

    scenarios.main_host().edit_disk(disk => { _ = disk.files.swap_remove("keep.txt") })
    expect scenarios.read_file("keep.txt") is none
    run = run_command(apply)
    expect run.exit_code == 0 and not run.stdout.contains("Kept")
    expect Peers.text("G") == "# Nimbus\nAcme Corp\n"
      and Peers.text("Log") == "Acme: [[G#Nimbus]]\n"

    expect run_command(keeping("phrase Acme Corp\npage Log\n"))
      == CommandResult { stdout: "Made 0 replacements in 0 pages.\nAn earlier run did 2 pages.\n" }
    expect run_command("{undo} --keep keep.txt").exit_code == 2
    expect Peers.history["G"].size == 2 and Peers.history["Log"].size == 2
    expect_exact_undo(pages)
  })
}

test "a bad line is refused by its number, before the wiki is called" {
  line = each("pages B", "phrase", "section A", "section A#")
  with_wiki([("A", "Acme")], () => {
    run = run_command(keeping("page A\n{line}\n"))
    expect run.exit_code == 2 and run.stderr.contains("line 2") and Peers.log.is_empty()
  })
}

test "a file of exceptions that can't be read is refused, before the wiki is called" {
  with_wiki([("A", "Acme")], () => {
    scenarios.write_file("latin.txt", concat(["phrase Acme caf", [u8(0xe9)]]))
    run = run_command("{apply} --keep {each("missing.txt", "latin.txt")}")
    expect run.exit_code == 2 and run.stderr.contains("can't read") and Peers.log.is_empty()
  })
}

// ## The Kept lines

test "an exception that covers nothing gives exit 3, and a preview doesn't fix the exceptions" {
  with_wiki([("Changelog", "Acme\n")], () => {
    expect_ending(run_command(keeping("# Ours\r\n\r\n  page Chnagelog \r\n", preview)), 3, [
      "Kept 0 mentions: page Chnagelog",
      "Would make 1 replacement in 1 page. Add --apply to save.",
    ])
    expect not has_record()
    expect run_command(keeping("page Changelog")) == CommandResult {
      stdout: "Kept 1 mention: page Changelog\nMade 0 replacements in 0 pages.\n",
    }

    expect Peers.history["Changelog"].size == 1 and not run_command(preview).stdout.contains("Kept")
  })
}

test "a mention counts once under each exception that covers it, even on a locked page" {
  page = "Acme\n# Old\n## Old\nAcme Acme Acme `Acme` “Acme” /acme [[Acme#Acme]]"
  with_wiki([("P", page), ("Q", "Acme")], () => {
    run = run_despite([("P", :locked)], keeping("section P#Old\nphrase Acme Acme\npage Q\npage Q*"))
    expect_ending(run, 3, [
      "Kept 3 mentions: section P#Old",
      "Kept 3 mentions: phrase Acme Acme",
      "Kept 1 mention: page Q",
      "Kept 1 mention: page Q*",
      "Made 0 replacements in 0 pages.",
      "The wiki refused 1 page.",
    ])
  })
}

test "an exception that's given twice gets two Kept lines, and emphasis only splits it at a space" {
  with_wiki([("P", "Acme, Inc. and **Acme**, Inc.\n")], () => {
    run = run_command(keeping("phrase Acme, Inc.\n".repeat(2)))
    expect run.exit_code == 0 and Peers.text("P") == "Acme, Inc. and **Nimbus**, Inc.\n"
    expect kept_rows(run.stdout)
      == ["Kept 1 mention: phrase Acme, Inc.", "Kept 1 mention: phrase Acme, Inc."]
  })
}

test "a run that leaves a page unfinished prints the Kept lines, so the next one doesn't" {
  with_wiki([("A", "Acme\n"), ("B", "Acme\n")], () => {
    command = keeping("page Chnagelog")
    first = run_despite([("B", :save_fails)], command)
    expect first.exit_code == 1 and Peers.text("A") == "Nimbus\n"
    expect kept_rows(first.stdout) == ["Kept 0 mentions: page Chnagelog"]
    second = run_command(command)
    expect second.exit_code == 0 and Peers.text("B") == "Nimbus\n"
    expect kept_rows(second.stdout).is_empty()
  })
}

test "a page is counted as it was before its save, and the run goes ahead despite a typo" {
  with_wiki([("P", "# Acme\nAcme Corp")], () => {
    Peers.addition_after_lost_reply = each(none, some("\nAcme Corp"))
    expect_ending(run_command(keeping("section P#Nimbus\nphrase Acme Corp")), 3, [
      "Kept 0 mentions: section P#Nimbus",
      "Kept 1 mention: phrase Acme Corp",
      "Made 1 replacement in 1 page.",
    ])
  })
}

const typo_rows: List<Text> = [
  "Kept 1 mention: phrase Acme Corp",
  "Kept 0 mentions: page Chnagelog",
]

test "if the first run is killed, later ones print the Kept lines until one with --apply has" {
  with_wiki(typo_pages, () => {
    Peers.save_errors["Changelog"] = 503
    first = scenarios.start_command(keeping(with_typo))
    while not Peers.log.has("PUT page Changelog") { scenarios.wait(1ms) }
    first.signal(:kill)
    Peers.recover()
    expect Peers.text("A") == "Acme Corp and Nimbus\n"
    for command in [preview, apply] {
      run = run_command(keeping(with_typo, command))
      expect run.exit_code == 3 and kept_rows(run.stdout) == typo_rows
    }

    last = run_command(keeping(with_typo))
    expect last.exit_code == 0 and kept_rows(last.stdout).is_empty()
  })
}

test "whatever fails, no campaign finishes without reporting an exception that covers nothing" {
  with_wiki(typo_pages, () => {
    command = keeping(with_typo)
    first = simulate(() => run_command(command))
    second = run_command(command)
    if kept_rows(second.stdout).is_empty() {
      expect kept_rows(first.stdout).has(typo_rows[1]) and second.exit_code == 0
    } else {
      expect kept_rows(second.stdout) == typo_rows and second.exit_code == 3
    }
  })
}

// ## Any exceptions

// Half the time, G starts with a name that passes on, and H with a link to it.
fn with_namesakes(drawn: Site) -> Site {
  if each(true, false) { return drawn }
  start: List<keep_model.Line> = [
    :heading(:acme, false),
    :heading(:history, false),
    :heading(:acme, true),
  ]
  link: List<keep_model.Line> = [:link(:g, :acme)]
  Site {
    g: start + drawn.g.first_items(3),
    h: link + drawn.h.first_items(5),
    keeps: drawn.keeps.first_items(2) + [keep_model.Keep.old_sections],
    takes_a: drawn.takes_a,
  }
}

fn site_pages(site: Site) -> List<(Text, Text)> {
  Place.all.map(place => ("{place.title}", site.before(place)))
}

fn site_command(site: Site) -> Text {
  keeping(
    site.keeps.map(keep => keep.text).join("\n"),
    if site.takes_a { "{with_a}" } else { "{apply}" },
  )
}

test "whatever the exceptions, just what they keep stays, and they're counted rightly" (
  drawn: Site,
) {
  site = with_namesakes(drawn)
  with_wiki(site_pages(site), () => {
    run = run_command(site_command(site))
    for place in Place.all {
      expect Peers.text(place.title) == site.after(place)
      for index, line in site.lines(place) {
        if site.section(line) is none { continue }
        expect not run.stdout.contains("]] in {place.title}, line {2 * index + 1}\n")
      }
    }

    var place = Place.g
    for row in run.stdout.lines() {
      if row is "G" | "H" {
        place = if row == "G" { :g } else { :h }
      }

      if row.cut_text(" left (") is (number, some(_)) and number.trim().to_int() is some(line) {
        expect not site.is_kept(place, line / 2)
      }
    }

    expect kept_rows(run.stdout)
      == site.keeps.map(keep => "Kept {site.count(keep).with_noun("mention")}: {keep.text}")
    expect_nothing_saved(apply)

    // A link that led nowhere may have come to a section, and be parted from it by the undo.
    has_dead_link =
      (site.g + site.h).any(line => line is :link(_, _) and site.section(line) is none)
    expect run_command(undo).exit_code == 0 or has_dead_link
    for (name, text) in site_pages(site) { expect Peers.text(name) == text }
  })
}

test "whichever pages are refused, a campaign with exceptions ends as an untroubled one would" (
  drawn: Site,
  refusals: Refusals,
  undo_refusals: Refusals,
) {
  site = with_namesakes(drawn)
  with_wiki(site_pages(site), () => {
    command = site_command(site)
    repeat_despite(refusals, command)
    run = run_command(if refusals.is_empty() { command } else { "{apply}" })
    for place in Place.all {
      was_unread =
        refusals.any(((g, h)) => (if place is :g { g } else { h }) is :read_fails | :hidden)
      (before, wanted) = (site.before(place), site.after(place))
      for index, line in Peers.text(place.title).lines() {
        // Only a link in a page that wasn't read can be in doubt, and then it's reported.
        is_in_doubt = was_unread
          and line == before.lines()[index]
          and run.stdout.contains("]] in {place.title}, line {index + 1}\n")
        expect line == wanted.lines()[index] or is_in_doubt
      }
    }

    expect_nothing_saved(apply)
    repeat_despite(undo_refusals, undo)
    _ = run_command(undo)
    for (name, text) in site_pages(site) { expect Peers.text(name) == text }
  })
}

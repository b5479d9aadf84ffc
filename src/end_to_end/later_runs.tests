// A second rename or undo, which goes back to a page that the campaign has saved.
import server/scenarios { CommandResult, Peers, run_command }
import ../fake_wiki { FakeWiki }
import ../link_model { Name, Names, Pages, Steps }
import ./harness {
  apply, broken_rows, expect_broken, expect_ending, expect_exact_undo, expect_nothing_saved,
  heading_and_link, latest_pages, preview, to_cloud, undo, undo_preview, with_wiki,
}
import ./mishaps { Mishap, Refusals, repeat_despite, run_despite }
import ./record_files { campaign_id }

with scenarios
with Peers = FakeWiki {}

// ## A second rename

test "a second rename changes a link once its heading's page is unlocked" {
  with_wiki(heading_and_link, () => {
    expect run_despite([("G", :locked)], apply).exit_code == 3
    expect Peers.text("H") == "Nimbus: [[G#Acme]]\n"
    expect run_command(apply) == CommandResult {
      stdout: """
        G
          1 - # Acme
          1 + # Nimbus
        H
          1 - Nimbus: [[G#Acme]]
          1 + Nimbus: [[G#Nimbus]]
        Made 2 replacements in 2 pages.

        """,
    }

    expect Peers.text("G") == "# Nimbus\n" and Peers.text("H") == "Nimbus: [[G#Nimbus]]\n"
    expect run_command(apply)
      == CommandResult { stdout: "Made 0 replacements in 0 pages.\nAn earlier run did 2 pages.\n" }
    expect Peers.history["H"].size == 3
    expect run_command(undo_preview).stdout.contains("Would make 3 replacements in 2 pages.")
    expect_exact_undo(heading_and_link)
  })
}

test "a second rename leaves a mention that was added since, and undo keeps it" {
  added = each("More on Acme.\n", "See [[G#Acme Cloud]].\n")
  with_wiki(heading_and_link, () => {
    expect run_despite([("G", :locked)], "{to_cloud} --apply").exit_code == 3
    Peers.write("H", Peers.text("H") + added)
    history = Peers.history
    expect run_command(to_cloud).stdout.contains("Would make 2 replacements in 2 pages.")
    expect Peers.history == history and run_command("{to_cloud} --apply").exit_code == 0
    expect Peers.text("H") == "Acme Cloud: [[G#Acme Cloud]]\n{added}"
    expect run_command(undo).exit_code == if added.has('#') { 3 } else { 0 }
    expect Peers.text("G") == "# Acme\n" and Peers.text("H") == "Acme: [[G#Acme]]\n{added}"
  })
}

test "a second rename changes a mention that was added since, if it hadn't saved that page" {
  with_wiki([("A", "Acme\n"), ("B", "Hello\n")], () => {
    expect run_command(apply).exit_code == 0
    for page in ["A", "B"] { Peers.write(page, Peers.text(page) + "Once Acme.\n") }
    expect_ending(run_command(apply), 0, [
      "Made 1 replacement in 1 page.",
      "An earlier run did 1 page.",
    ])
    expect Peers.text("A") == "Nimbus\nOnce Acme.\n" and Peers.text("B") == "Hello\nOnce Nimbus.\n"
    expect_exact_undo([("A", "Acme\nOnce Acme.\n"), ("B", "Hello\nOnce Acme.\n")])
  })
}

test "each save's comment names the campaign, and a page's second has its number" {
  with_wiki(heading_and_link, () => {
    expect run_despite([("G", :locked)], apply).exit_code == 3
    expect run_command(apply).exit_code == 0 and run_command(undo).exit_code == 0
    id = campaign_id()
    expect Peers.history["H"][1..].map(save => save.comment) == [
      "Rename Acme to Nimbus ({id})",
      "Rename Acme to Nimbus, part 2 ({id})",
      "Undo renaming Acme to Nimbus ({id})",
    ]
  })
}

test "a second rename reports a link whose line has been rewritten, or quoted" {
  with_wiki(heading_and_link, () => {
    expect run_despite([("G", :locked)], apply).exit_code == 3
    Peers.write("H", each("Nimbus, see [[G#Acme]]\n", "“Nimbus: [[G#Acme]]”\n"))
    expect_broken(apply, "[[G#Acme]] in H")
    expect Peers.text("G") == "# Nimbus\n" and Peers.history["H"].size == 3
  })
}

test "a second rename finishes a page whose refused save would have left a link" {
  with_wiki(heading_and_link, () => {
    expect run_despite([("G", :locked), ("H", :locked)], apply).exit_code == 3
    for command in [preview, apply] {
      run = run_command(command)
      expect run.exit_code == 0 and run.stdout.contains(" 3 replacements in 2 pages.")
    }

    expect Peers.text("H") == "Nimbus: [[G#Nimbus]]\n"
    expect_exact_undo(heading_and_link)
  })
}

test "a second rename doesn't change a link ahead of its heading, even in a circle" {
  with_wiki([("G", "# Acme\n[[H#Acme]]"), ("H", "# Acme\n[[G#Acme]]")], () => {
    expect run_despite([("G", :hidden)], apply).exit_code == 3
    expect run_despite([("G", :locked)], apply).exit_code == 3 and Peers.history["H"].size == 2
    expect run_command(apply).exit_code == 0 and Peers.text("H") == "# Nimbus\n[[G#Nimbus]]"
  })
}

test "undo treats a line that two renames saved as one passage" {
  with_wiki(heading_and_link, () => {
    expect run_despite([("G", :locked)], apply).exit_code == 3 and run_command(apply).exit_code == 0
    Peers.write("H", "Rewritten.\n")
    expect run_command(undo).stdout.ends_with(
      "H\n  1 skipped (since rewritten or removed): Nimbus: [[G#Nimbus]]\n"
        + "Made 1 replacement in 1 page.\nSkipped 1 passage.\n"
    )

    Peers.write("H", "Nimbus: [[G#Nimbus]]\n")
    expect_exact_undo(heading_and_link)
  })
}

test "whatever fails in a second rename, it can be finished or undone" {
  is_finished = each(true, false)
  with_wiki(heading_and_link, () => {
    expect run_despite([("G", :locked)], apply).exit_code == 3
    _ = simulate(() => run_command(apply))
    if is_finished {
      Peers.rival_saves = [("H", "Acme\n{Peers.text("H")}")]
      expect run_command(apply).exit_code == 0
        and Peers.text("H").ends_with("Nimbus: [[G#Nimbus]]\n")
    }

    added = if is_finished and Peers.rival_saves.is_empty() { "Acme\n" } else { "" }
    Peers.rival_saves = []
    expect run_command(undo).exit_code == 0
    scenarios.wait(1m)
    expect Peers.text("G") == "# Acme\n" and Peers.text("H") == "{added}Acme: [[G#Acme]]\n"
  })
}

// ## A second undo

test "a second undo takes back a link once its heading's page is unlocked" {
  with_wiki(heading_and_link, () => {
    expect run_command(apply).exit_code == 0
    expect run_despite([("G", :locked)], undo).exit_code == 3
    expect Peers.text("H") == "Acme: [[G#Nimbus]]\n"
    expect run_command(undo) == CommandResult {
      stdout: """
        G
          1 - # Nimbus
          1 + # Acme
        H
          1 - Acme: [[G#Nimbus]]
          1 + Acme: [[G#Acme]]
        Made 2 replacements in 2 pages.

        """,
    }

    for (name, text) in heading_and_link { expect Peers.text(name) == text }
    expect run_command(undo)
      == CommandResult { stdout: "Made 0 replacements in 0 pages.\nAn earlier run did 2 pages.\n" }
  })
}

test "a second undo finishes a page whose refused save would have left a link" {
  with_wiki(heading_and_link, () => {
    expect run_command(apply).exit_code == 0
    expect run_despite([("G", :locked), ("H", :locked)], undo).exit_code == 3
    for command in [undo_preview, undo] {
      run = run_command(command)
      expect run.exit_code == 0 and run.stdout.contains(" 3 replacements in 2 pages.")
      expect run.stdout.count("H\n") == 1 and not run.stdout.contains("kipped")
    }

    for (name, text) in heading_and_link { expect Peers.text(name) == text }
  })
}

test "a second undo takes back a line once a later campaign is undone, and nothing twice" {
  with_wiki([("P", "Acme is here.\nAcme has Widgets.\n")], () => {
    expect run_command(apply).exit_code == 0
    expect run_command("rename Widgets Gadgets --record b --apply").exit_code == 0
    expect run_command(undo).exit_code == 3
    expect Peers.text("P") == "Acme is here.\nNimbus has Gadgets.\n"
    expect run_command("undo --record b --apply").exit_code == 0
    Peers.write("P", "Nimbus is here.\nNimbus has Widgets.\n")
    run = run_command(undo)
    expect Peers.text("P") == "Nimbus is here.\nAcme has Widgets.\n"
    expect run.exit_code == 0 and run.stdout.ends_with("Made 1 replacement in 1 page.\n")
  })
}

test "a second undo takes back a heading whose old name is free again, and the links to it" {
  with_wiki([("G", "# Acme\n# Acme tips\n"), ("H", "Acme: [[G#Acme]] [[G#Acme tips]]")], () => {
    expect run_command(apply).exit_code == 0
    Peers.write("G", "# Nimbus\n# Nimbus tips\n# Acme\n")
    expect run_despite([("H", each(Mishap.locked, Mishap.no_mishap))], undo).exit_code == 3
    Peers.write("G", "# Nimbus\n# Acme tips\n[a](#nimbus)")
    expect broken_rows(run_command(undo).stdout) == ["(#nimbus) in G, line 3"]
    expect Peers.text("G") == "# Acme\n# Acme tips\n[a](#nimbus)"
    expect Peers.text("H") == "Acme: [[G#Acme]] [[G#Acme tips]]"
  })
}

test "a second undo restores a heading beside its twin, but not beside a colleague's" {
  (now, headings, link, exit_code) = each(
    ("# Nimbus\n# Acme\n", "# Acme\n# Acme\n", "[[G#Acme]]", 0),
    ("# Acme\n# Nimbus\n# Acme\n", "# Acme\n# Nimbus\n# Acme\n", "[[G#Nimbus]]", 3),
    ("# Acme\nMoved.\n# Nimbus\n", "# Acme\nMoved.\n# Nimbus\n", "[[G#Nimbus]]", 3),
  )
  with_wiki([("G", "# Acme\n# Acme\n"), ("H", "[[G#Acme]]")], () => {
    expect run_command(apply).exit_code == 0
    Peers.write("G", "## Nimbus\n# Nimbus\n")
    expect run_command(undo).exit_code == 3 and Peers.text("G") == "## Nimbus\n# Acme\n"
    Peers.write("G", now)
    expect run_command(undo).exit_code == exit_code
    expect Peers.text("G") == headings and Peers.text("H") == link
  })
}

test "whatever fails in a second undo, running it again finishes it and keeps a colleague's work" {
  with_wiki(heading_and_link, () => {
    expect run_command(apply).exit_code == 0 and run_despite([("G", :locked)], undo).exit_code == 3
    Peers.rival_saves = [("H", "Nimbus\nAcme: [[G#Nimbus]]\n")]
    _ = simulate(() => run_command(undo))
    expect run_command(undo).exit_code == 0
    expect Peers.text("G") == "# Acme\n" and Peers.text("H") == "Nimbus\nAcme: [[G#Acme]]\n"
  })
}

test "whatever colleagues do to the headings between undos, any link keeps its section or is reported" (
  names: Names,
  steps: Steps,
  later_steps: Steps?,
) {
  with_wiki([("G", link_model.heading_page(names)), ("H", link_model.link_page(names))], () => {
    _ = run_command("rename {each(link_model.term_pairs)} --record r --apply")
    Peers.write("G", link_model.after_steps(Peers.text("G"), steps))
    _ = run_command(undo)
    expect_nothing_saved(undo)

    reverted = Peers.text("G").replace("##", "#")
    Peers.write("G", link_model.after_steps(reverted, later_steps else []))
    Peers.write("H", Peers.text("H") + link_model.link_page(Name.all))
    before = latest_pages()
    run = run_command(undo)
    link_model.expect_parted_links_reported(before, latest_pages(), run.stdout)
    expect_nothing_saved(undo)
  })
}

// ## Any refusals

// H has identical lines and a wrapped term, and G may link back to it.
fn twin_pages(names: Names, has_circle: Bool) -> Pages {
  lines = names.map(name => "Acme\nCloud [[G#{name.text}]] [[#Acme Cloud]]\n\n")
  Pages {
    headings: link_model.heading_page(names)
      + if has_circle { "Acme [[H#Acme Cloud]]" } else { "" },
    links: "{(lines + lines).join("")}# Acme Cloud\n",
  }
}

test "whichever pages earlier renames were refused, one that's accepted ends as a first would" (
  names: Names,
  has_circle: Bool,
  refusals: Refusals,
  undo_refusals: Refusals,
) {
  rename = "rename {each(link_model.term_pairs)} --apply --record"
  before = twin_pages(names, has_circle)
  with_wiki([("G", before.headings), ("H", before.links)], () => {
    untroubled = run_command("{rename} s")
    wanted = latest_pages()
    expect run_command("undo --record s --apply").exit_code == 0

    repeat_despite(refusals, "{rename} r")
    expect run_command("{rename} r").exit_code == untroubled.exit_code and latest_pages() == wanted
    expect_nothing_saved("{rename} r")

    repeat_despite(undo_refusals, undo)
    expect run_command(undo).exit_code == 0 and latest_pages() == before
  })
}

test "whichever pages earlier undos were refused, one that's accepted gives back every page" (
  names: Names,
  has_circle: Bool,
  refusals: Refusals,
) {
  before = twin_pages(names, has_circle)
  with_wiki([("G", before.headings), ("H", before.links)], () => {
    _ = run_command("rename {each(link_model.term_pairs)} --record r --apply")
    repeat_despite(refusals, undo)
    expect run_command(undo).exit_code == 0 and latest_pages() == before
    expect_nothing_saved(undo)
  })
}

// Links such as [[Page#Heading]], which follow their headings or are reported.
import server/scenarios { Peers, run_command }
import ../fake_wiki { FakeWiki, Glitch }
import ../link_model { Name, Names, Pages, Steps }
import ./harness {
  apply, broken_rows, expect_broken, expect_ending, expect_exact_undo, latest_pages, linked,
  preview, undo, undo_preview, with_a, with_wiki,
}
import ./mishaps { Mishap, Refusal, run_despite }

with scenarios
with Peers = FakeWiki {}

// ## Following a heading

test "a link follows its heading, even if that was renamed by an earlier run" {
  with_wiki(linked, () => {
    expect run_despite([("A", :save_fails)], apply).exit_code == 1
    expect Peers.text("B") == "# Nimbus setup"
    expect run_command(apply).exit_code == 0 and Peers.text("A") == "Nimbus: [[B#Nimbus setup]]"
  })
}

test "a link follows a heading that was renamed before its page was hidden" {
  with_wiki(linked, () => {
    expect run_despite([("A", :read_fails)], apply).exit_code == 1
    expect run_despite([("B", :hidden)], apply).exit_code == 3
    expect Peers.text("A") == "Nimbus: [[B#Nimbus setup]]"
  })
}

test "a link follows a heading whose save arrived, though it was refused when sent again" {
  with_wiki(linked, () => {
    expect run_despite([("B", :held_up)], apply).exit_code == 1
    Peers.locked_once_saved.add("B")
    run = run_despite([("B", :overtaken)], apply)
    expect Peers.text("B") == "# Nimbus setup" and Peers.text("A") == "Nimbus: [[B#Nimbus setup]]"
    expect run.exit_code == 0
  })
}

test "a link that a colleague adds meanwhile follows the heading that they add" {
  with_wiki([("A", "Acme"), ("B", "")], () => {
    Peers.rival_saves = [("B", "# Acme tips"), ("A", "[[B#Acme tips]]")]
    expect run_command(apply).exit_code == 0
    expect Peers.text("A") == "[[B#Nimbus tips]]" and Peers.text("B") == "# Nimbus tips"
  })
}

test "a link to a locked page's heading stays" {
  with_wiki(linked, () => {
    expect run_despite([("B", :locked)], apply).exit_code == 3
    expect Peers.text("A") == "Nimbus: [[B#Acme setup]]"
  })
}

test "a later run doesn't take a link from a heading that has been given the old name" {
  with_wiki([("G", "# Acme\n")], () => {
    expect run_command(apply).exit_code == 0
    Peers.write("G", "# Nimbus\n# Acme\n")
    Peers.write("H", "[[G#Acme]]")
    expect_broken(apply, "[[G#Acme]] in H")
    expect Peers.text("H") == "[[G#Acme]]"
  })
}

// ## Waiting for a heading's page

test "a page waits for an unfinished one that it links to" {
  with_wiki(linked, () => {
    run = run_despite([("B", each(Mishap.save_fails, Mishap.read_fails))], apply)
    expect run.stdout.contains("A\n  unfinished: it links to B, which is unfinished")
    expect run_command(apply).exit_code == 0 and Peers.text("A") == "Nimbus: [[B#Nimbus setup]]"
  })
}

test "after a conflict, a page waits if one that it now links to can't be read again" {
  with_wiki([("A", "Acme"), ("B", "")], () => {
    Peers.rival_saves = [("B", "# Acme tips"), ("A", "Acme [[B#Acme tips]]")]
    Peers.glitches = [Glitch { call: "GET page B", after: "PUT page A", status: 500 }]
    expect run_command(apply).exit_code == 1
    Peers.glitches = []
    expect run_command(apply).exit_code == 0 and Peers.text("A") == "Nimbus [[B#Nimbus tips]]"
  })
}

test "a link to an unfinished page's heading isn't called broken" {
  with_wiki(linked, () => {
    expect not run_despite([("B", :save_fails)], apply).stdout.contains("Broken")
  })
}

// ## Links that a rename breaks

test "a link that can't follow its heading is reported" {
  with_wiki([("A", "# Acme setup\n> See [[#Acme setup]]")], () => {
    run = run_command(each(preview, apply))
    expect run.exit_code == 3
    expect run.stdout.contains("Broken link: [[#Acme setup]] in A, line 2\n")
  })
}

test "a link is reported if it was saved first, and a colleague then took the name" {
  with_wiki([("G", "# Acme\n[[H#Acme]]"), ("H", "[[G#Acme]]")], () => {
    Peers.rival_saves = [("G", "# Acme\n[[H#Acme]]\n# Nimbus")]
    for _ in 0..2 { expect_broken(apply, "[[G#Nimbus]] in H") }
    expect_exact_undo([("H", "[[G#Acme]]")])
  })
}

// ## In an undo

test "undo leaves a link to a heading that it can't change back" {
  with_wiki(linked, () => {
    expect run_command(apply).exit_code == 0
    mishap = each(Mishap.locked, Mishap.no_mishap)
    if mishap is :no_mishap { Peers.write("B", "## Nimbus setup") }
    run = run_despite([("B", mishap)], undo)
    expect run.exit_code == 3 and Peers.text("A") == "Acme: [[B#Nimbus setup]]"
  })
}

test "undo leaves a link to a heading in a page that it may no longer read" {
  with_wiki(linked, () => {
    expect run_command(apply).exit_code == 0
    expect run_despite([("B", :hidden)], undo).exit_code == 3
    expect Peers.text("A") == "Acme: [[B#Nimbus setup]]"
  })
}

test "undo leaves a link if a colleague has put the new name back since an earlier run" {
  with_wiki(linked, () => {
    expect run_command(apply).exit_code == 0
    expect run_despite([("A", :read_fails)], undo).exit_code == 1
    expect Peers.text("B") == "# Acme setup"
    Peers.write("B", "# Nimbus setup")
    expect run_command(undo).exit_code == 3 and Peers.text("A") == "Acme: [[B#Nimbus setup]]"
  })
}

test "undo leaves a link that the old name would send to another section" {
  with_wiki([("G", "# Acme\nOne\n# Acme\nTwo"), ("H", "[[G#Acme]]")], () => {
    expect run_command(apply).exit_code == 0
    Peers.write("G", "## Nimbus\nOne\n{each("# Nimbus", "# Acme")}\nTwo")
    expect run_command(undo).exit_code == 3 and Peers.text("H") == "[[G#Nimbus]]"
  })
}

test "undo takes apart a link that the rename made by joining two lines" {
  text = each("[[Acme#acme\nCloud]]", "[[Acme\nCloud#Acme Cloud]]")
  pages: List<(Text, Text)> = [("Acme", "{text}\n# Acme"), ("B", text)]
  with_wiki(pages, () => {
    expect run_command("rename 'Acme Cloud' Acme --record r --apply").exit_code == 0
    expect Peers.text("B").lower_ascii() == "[[acme#acme]]"
    expect_exact_undo(pages)
  })
}

test "undo reports a colleague's link to a heading that it changes back" {
  with_wiki(linked, () => {
    expect run_command(apply).exit_code == 0
    Peers.write("C", "[[B#Nimbus setup]]")
    expect run_command(undo).stdout.contains("Broken link: [[B#Nimbus setup]] in C, line 1")
  })
}

test "undo reports a colleague's link that now leads to their heading of the same name" {
  with_wiki([("G", "# Acme\nOurs\n")], () => {
    expect run_command(apply).exit_code == 0
    Peers.write("G", "# Nimbus\nOurs\n# Nimbus\nTheirs\n")
    Peers.write("H", "[[G#Nimbus]]")
    expect_broken(each(undo, undo_preview), "[[G#Nimbus]] in H")
  })
}

// ## With an article

test "a second rename changes a link's article along with its mention" {
  pages: List<(Text, Text)> = [("G", "# Get an Acme\n"), ("H", "An [[G#Get an Acme|Acme]]\n")]
  with_wiki(pages, () => {
    expect run_despite([("G", :locked)], with_a).exit_code == 3
    expect Peers.text("H") == "A [[G#Get an Acme|Nimbus]]\n"
    expect_ending(run_command(apply), 0, ["Made 2 replacements in 2 pages."])
    expect latest_pages()
      == Pages { headings: "# Get a Nimbus\n", links: "A [[G#Get a Nimbus|Nimbus]]\n" }
    expect run_command(undo_preview).stdout.contains("Would make 3 replacements in 2 pages.")
    expect_exact_undo(pages)
  })
}

test "a link is reported if its heading's article changes, and it has no mention to replace" {
  with_wiki([("G", "# an Github tip"), ("H", "[[G#an github tip]] [[G#an Github tip]]")], () => {
    run = run_command("rename Github GitHub --article a --record r --apply")
    expect Peers.text("H") == "[[G#an github tip]] [[G#a GitHub tip]]"
    expect run.exit_code == 3 and broken_rows(run.stdout) == ["[[G#an github tip]] in H, line 1"]
  })
}

// ## Any edits and refusals

// G's link to H makes a circle, so that H is saved before it's known what becomes of G's headings.
test "whenever colleagues edit the headings, any link keeps its section or is reported" (
  names: Names,
  steps: Steps,
  is_undo: Bool,
  is_during_run: Bool,
) {
  rename = "rename {each(link_model.term_pairs)} --record r --apply"
  headings = "{link_model.heading_page(names)}[[H#Acme Cloud]]\n"
  with_wiki([("G", headings), ("H", link_model.link_page(Name.all))], () => {
    if is_undo { _ = run_command(rename) }
    var before = latest_pages()
    edited = link_model.after_steps(before.headings, steps)
    if is_during_run { Peers.rival_saves = [("G", edited)] } else { Peers.write("G", edited) }
    run = run_command(if is_undo { "{undo}" } else { rename })
    if Peers.rival_saves.is_empty() { before.headings = edited }
    link_model.expect_links_kept(before, latest_pages(), run.stdout)
  })
}

// One run. The page with the links isn't hidden, since no program could then know of them.
data Turn { is_undo: Bool, headings: Refusal, links: Refusal where it is not :hidden }
type Turns = List<Turn> where it.size <= 3

test "whichever pages are refused in each run, any link keeps its section or is reported" (
  turns: Turns,
) {
  before = Pages { headings: "# Acme\n", links: "{link_model.link_page([:acme])}Acme\n" }
  with_wiki([("G", before.headings), ("H", before.links)], () => {
    for turn in turns {
      command = if turn.is_undo { undo } else { apply }
      run = run_despite([("G", turn.headings), ("H", turn.links)], command)
      if run.exit_code is 0 | 3 {
        link_model.expect_links_kept(before, latest_pages(), run.stdout)
      }
    }
  })
}

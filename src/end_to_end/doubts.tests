// Saves that the wiki never confirmed, and that may have arrived or may still.
import server/scenarios { Peers, run_command }
import ../fake_wiki { FakeWiki, Glitch, Revision }
import ./harness { apply, expect_exact_undo, heading_and_link, undo, undo_preview, with_wiki }
import ./mishaps { Mishap, SaveMishap, fresh_line, is_of_saving, run_despite }
import ./record_files { page_file }

with scenarios
with Peers = FakeWiki {}

test "a save that's still on its way can't take effect after the undo" {
  with_wiki([("A", "Acme")], () => {
    expect run_despite([("A", :held_up)], apply).exit_code == 1
    expect run_command(undo).exit_code == 0
    Peers.release_saves()
    expect Peers.text("A") == "Acme"
  })
}

test "a preview sees that a save in doubt has arrived, and doesn't record that" {
  with_wiki([("A", "Acme")], () => {
    expect run_despite([("A", :held_up)], apply).exit_code == 1
    Peers.release_saves()
    file = page_file("A")
    recorded = scenarios.read_file(file)
    expect run_command(undo_preview).stdout.starts_with("A\n  1 - Nimbus\n  1 + Acme\n")
    expect recorded is not none and scenarios.read_file(file) == recorded
  })
}

test "another campaign's save isn't taken for one that's in doubt" {
  with_wiki([("A", "Acme")], () => {
    expect run_despite([("A", :held_up)], apply).exit_code == 1
    expect run_command("rename Acme Nimbus --record s --apply").exit_code == 0
    expect run_command(undo).exit_code == 0 and Peers.text("A") == "Nimbus"
  })
}

test "a page is left alone while its history doesn't show whose save it was" {
  with_wiki([("A", "Acme")], () => {
    expect run_despite([("A", :held_up)], apply).exit_code == 1
    Peers.release_saves()
    Peers.glitches = [Glitch { call: "GET page A 2", status: 404 }]
    run = run_command(each(apply, undo))
    expect run.exit_code == 1 and run.stdout.contains("history doesn't show whether it was saved")
    expect Peers.history["A"].size == 2
    Peers.glitches = []
    expect_exact_undo([("A", "Acme")])
  })
}

test "a save that arrives just ahead of its cancel is undone" {
  with_wiki([("A", "Acme")], () => {
    expect run_despite([("A", :held_up)], apply).exit_code == 1
    expect run_despite([("A", :overtaken)], undo).exit_code == 0
    expect Peers.history["A"].map(revision => revision.text) == ["Acme", "Nimbus", "Acme"]
  })
}

test "a save that arrives after its cancel was refused can still be undone" {
  with_wiki([("A", "Acme")], () => {
    expect run_despite([("A", :held_up)], apply).exit_code == 1
    expect run_despite([("A", :locked)], undo).exit_code == 0 and Peers.text("A") == "Acme"
    Peers.release_saves()
    expect Peers.text("A") == "Nimbus"
    expect_exact_undo([("A", "Acme")])
  })
}

test "undo reports a page that's gone if its rename may have arrived" {
  with_wiki([("A", "Acme")], () => {
    expect run_despite([("A", :held_up)], apply).exit_code == 1
    Peers.release_saves()
    Peers.write("Moved", Peers.text("A"))
    _ = Peers.history.swap_remove("A")
    run = run_command(each(undo, undo_preview))
    expect run.stdout.starts_with("A\n  1 skipped (since rewritten or removed): Nimbus\n")
    expect run.exit_code == 3
  })
}

test "undo waits for a second rename that's in doubt and can't be canceled" {
  with_wiki(heading_and_link, () => {
    expect run_despite([("G", :locked)], apply).exit_code == 3
    expect run_despite([("H", :locked)], apply).exit_code == 3
    expect run_command(undo_preview).stdout.contains("Would make 2 replacements in 2 pages.")
    run = run_despite([("H", :locked)], undo)
    expect run.exit_code == 3 and run.stdout.contains("H\n  refused: the wiki answered 403\n")
    expect_exact_undo(heading_and_link)
  })
}

// ## Any history of one page

type Event =
  | renames(SaveMishap)
  | undoes(SaveMishap)
  | adds_line
  | rewrites(line: u8)
  | reverts_rewrites
  | held_saves_arrive

type Events = List<Event> where it.size <= 6

fn Event.happen(self) {
  match self {
    :renames(mishap) =>
      _ = run_despite([("A", mishap)], "rename 'Acme Cloud' Acme --record r --apply")
    :undoes(mishap) => _ = run_despite([("A", mishap)], undo)
    :adds_line => Peers.write("A", Peers.text("A") + fresh_line("A"))
    :rewrites(line) => {
      var lines = Peers.text("A").lines().map(each => "{each}")
      lines[line % lines.size] += "!"
      Peers.write("A", lines.join("\n"))
    }
    :reverts_rewrites => Peers.write("A", Peers.text("A").replace("!", ""))
    :held_saves_arrive => Peers.release_saves()
  }
}

// Checks each of the program's saves against the revision before it. Returns the original of each
// line that the rename saved.
fn audit(history: [Revision]) -> Map<Text, Text> {
  var originals = Map<Text, Text>()
  for index in 1..history.size {
    (before, save) = (history[index - 1].text, history[index])
    if save.comment.starts_with("Rename") {
      expect originals.is_empty() and save.text == before.replace("Cloud Cloud", "Cloud")
      for number, line in save.text.lines() { originals[line] = before.lines()[number] }
    } else if save.comment.starts_with("Undo") {
      expect save.text == before.lines().map(line => "{originals.get(line) else line}").join("\n")
    } else if save.comment != "" {
      expect save.text == before
    }
  }

  originals
}

test "in any history, a page is renamed at most once, and each line is restored or reported" (
  first: SaveMishap,
  events: Events,
) {
  with_wiki([("A", "Acme Cloud Cloud a\nAcme Cloud Cloud b")], () => {
    Event.renames(first).happen()
    if each(false, true) {
      Event.rewrites(0).happen()
      Event.undoes(:no_mishap).happen()
    }

    for event in events { event.happen() }
    last = run_command(undo)
    Peers.release_saves()

    originals = audit(Peers.history["A"])
    restored = Peers.history["A"]
      .filter(save => save.comment.starts_with("Undo"))
      .map(save => "{save.text}")
      .join("\n")
    var skipped = 0
    for line, original in originals {
      is_reported = last.stdout.contains(" skipped (since rewritten or removed): {line}\n")
      expect is_reported != restored.lines().has(original) and not Peers.text("A").lines().has(line)
      if is_reported { skipped += 1 }
    }

    expect last.exit_code == if skipped > 0 { 3 } else { 0 }
  })
}

test "in any history, if the page is then removed, undo reports each line that's still renamed" (
  events: Events,
) {
  first = each(Mishap.all.filter(is_of_saving))
  with_wiki([("A", "Acme Cloud Cloud a\nAcme Cloud Cloud b")], () => {
    Event.renames(first).happen()
    for event in events { event.happen() }
    Peers.release_saves()
    originals = audit(Peers.history["A"])
    last_text = Peers.text("A")
    _ = Peers.history.swap_remove("A")

    run = run_command(undo)
    for line in last_text.lines().filter(each => originals.has(each)) {
      expect run.stdout.contains(" skipped (since rewritten or removed): {line}\n")
      expect run.exit_code == 3
    }
  })
}

// Previews and saves, while colleagues and other runs are at work.
import server/scenarios { CommandResult, Peers, run_command }
import ../fake_wiki { FakeWiki, Glitch, Remake }
import ./harness { apply, expect_exact_undo, preview, texts_of, undo, with_wiki }
import ./mishaps { Mishap, run_despite }
import ./record_files { has_record }

with scenarios
with Peers = FakeWiki {}

// ## Previews

test "a preview shows each line that would change, and each mention that would be left" {
  pages: List<(Text, Text)> = [
    ("Guide", "# Acme setup\nRun `acme`.\nACME is Acme.\n"),
    ("Other", "Nothing here."),
    ("../A b&c", "See [[Guide#Acme setup]].\u{1b}"),
  ]
  with_wiki(pages, () => {
    expect run_command(preview) == CommandResult {
      stdout: """
        Guide
          1 - # Acme setup
          1 + # Nimbus setup
          2 left (code): Run `acme`.
          3 - ACME is Acme.
          3 + NIMBUS is Nimbus.
        ../A b&c
          1 - See [[Guide#Acme setup]].\u{fffd}
          1 + See [[Guide#Nimbus setup]].\u{fffd}
        Would make 4 replacements in 2 pages. Add --apply to save.

        """,
    }
  })
}

test "a preview shows both lines of a wrapped term" {
  with_wiki([("A", "a Acme\nCloud b\nc")], () => {
    expect run_command("rename 'Acme Cloud' Sky --record r").stdout
      .starts_with("A\n  1 - a Acme\n  2 - Cloud b\n  2 + a Sky b\nWould")
  })
}

test "a preview saves nothing" {
  with_wiki([("A", "Acme")], () => {
    expect run_command(preview).exit_code == 0
    expect Peers.history["A"].size == 1 and not has_record()
  })
}

// ## Saving

test "a rename saves the pages that change, and running it again saves nothing" {
  with_wiki([("../A b&c", "Acme Cloud Cloud"), ("B", "x")], () => {
    command = "rename 'Acme Cloud' Acme --record r --apply"
    expect run_command(command) == CommandResult {
      stdout: "../A b&c\n  1 - Acme Cloud Cloud\n  1 + Acme Cloud\nMade 1 replacement in 1 page.\n",
    }

    expect run_command(command)
      == CommandResult { stdout: "Made 0 replacements in 0 pages.\nAn earlier run did 1 page.\n" }
    expect Peers.text("../A b&c") == "Acme Cloud" and Peers.history["B"].size == 1
  })
}

test "if a colleague saves first, the edit is worked out again from their text" {
  with_wiki([("A", "Acme")], () => {
    Peers.rival_saves = [("A", "New: Acme"), ("A", "> New: Acme\n\nNewer: ACME")]
    expect run_command(apply).exit_code == 0
    expect Peers.text("A") == "> New: Acme\n\nNewer: NIMBUS"
  })
}

test "a page that's never still is left for the next run" {
  with_wiki([("A", "Acme")], () => {
    for i in 0..25 { Peers.rival_saves.push(("A", "Acme {i}")) }
    expect run_command(apply).exit_code == 1 and Peers.text("A") == "Acme 19"
    expect run_command(apply).exit_code == 0 and Peers.text("A") == "Nimbus 24"
  })
}

test "a save whose reply is lost isn't made again, even on top of a colleague's" {
  with_wiki([("A", "Acme Cloud Cloud")], () => {
    Peers.addition_after_lost_reply = "\nMore"
    expect run_command("rename 'Acme Cloud' Acme --record r --apply").exit_code == 0
    expect Peers.text("A") == "Acme Cloud\nMore"
  })
}

test "whatever fails, running it again renames each page once" {
  with_wiki([("A", "Acme Cloud Cloud"), ("B", "acme cloud")], () => {
    command = "rename 'Acme Cloud' Acme --record r --apply"
    Peers.rival_saves = [("B", "acme cloud cloud!")]
    _ = simulate(() => run_command(command))
    expect run_command(command).exit_code == 0
    expect Peers.text("A") == "Acme Cloud" and Peers.text("B") == "acme cloud!"
  })
}

// ## Pages that are deleted, or made again

test "a page that's deleted just before its save is passed over" {
  with_wiki([("A", "Acme")], () => {
    Peers.save_errors["A"] = 404
    Peers.glitches = [Glitch { call: "GET page A", after: "PUT page A", status: 404 }]
    expect run_command(apply) == CommandResult { stdout: "Made 0 replacements in 0 pages.\n" }
  })
}

test "a page that's made again during a rename is a conflict, though its revision is the same" {
  with_wiki([("A", "Acme\n"), ("P", "Acme\n")], () => {
    Peers.remake = Remake { during: "PUT page A", page: "P", texts: ["A new page on Acme\n"] }
    expect run_command(apply).exit_code == 0
    expect texts_of("P") == ["A new page on Acme\n", "A new page on Nimbus\n"]
    expect_exact_undo([("A", "Acme\n"), ("P", "A new page on Acme\n")])
  })
}

test "undo skips a page that's made again as it runs, though its revision is the same" {
  with_wiki([("A", "Acme\n"), ("P", "Acme\n")], () => {
    expect run_command(apply).exit_code == 0
    Peers.remake = Remake { during: "PUT page A", page: "P", texts: ["Ours\n", "Our own page\n"] }
    run = run_command(undo)
    expect Peers.text("A") == "Acme\n" and texts_of("P") == ["Ours\n", "Our own page\n"]
    expect run.exit_code == 3 and run.stdout.contains("P\n  1 skipped (since rewritten or removed)")
  })
}

test "whenever a page is made again, and at whatever revision, a run starts from its new text" {
  (is_renamed, unconfirmed, command, exit_code) = each<(Bool, Str?, Str, Int)>(
    (false, none, apply, 0),
    (false, some(apply), apply, 0),
    (false, some(apply), undo, 0),
    (true, none, undo, 3),
    (true, some(undo), undo, 3),
  )
  theirs: Text = each("Ours\n", "Our Acme\n")
  texts = List.filled(each(1..=4), theirs)
  with_wiki([("A", "Acme\n"), ("P", "Draft\n"), ("P", "Acme\n")], () => {
    if is_renamed { expect run_command(apply).exit_code == 0 }
    if unconfirmed is some(earlier) {
      mishap = each(Mishap.locked, Mishap.held_up)
      _ = run_despite([("A", mishap), ("P", mishap)], earlier)
    }

    former_revision = Peers.history["P"].size
    if each(true, false) {
      Peers.make_again("P", texts)
    } else {
      Peers.remake = Remake { during: "PUT page A", page: "P", texts }
    }

    run = run_command(command)

    // Only the wiki could stop a late save for a revision that the new page has yet to reach.
    if texts.size >= former_revision { Peers.release_saves() }
    expect Peers.text("P")
      == if command == apply { theirs.replace("Acme", "Nimbus") } else { theirs }
    expect run.exit_code == exit_code
    _ = run_command(undo)
    expect Peers.text("P") == theirs and Peers.text("A") == "Acme\n"
  })
}

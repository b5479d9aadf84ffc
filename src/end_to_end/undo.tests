// Undoing a rename. Links, headings and a second undo have their own files.
import server/scenarios { CommandResult, Peers, run_command }
import ../fake_wiki { FakeWiki }
import ./harness { apply, linked, undo, undo_preview, with_wiki }
import ./record_files { has_record }

with scenarios
with Peers = FakeWiki {}

test "undo restores every page, and a preview of it saves nothing" {
  with_wiki(linked, () => {
    expect run_command(apply).exit_code == 0
    expect run_command(undo_preview).stdout
      .ends_with("3 replacements in 2 pages. Add --apply to save.\n")
    expect Peers.text("B") == "# Nimbus setup" and run_command(apply).exit_code == 0
    expect run_command(undo).exit_code == 0
    for (name, text) in linked { expect Peers.text(name) == text }
    expect run_command(undo).stdout.contains("An earlier run did 2 pages.")
    expect run_command(apply).exit_code == 2
  })
}

test "undo skips and reports what's been rewritten or deleted, even during the undo" {
  with_wiki([("A", "Acme one\nAcme two"), ("B", "Acme")], () => {
    expect run_command(apply).exit_code == 0
    _ = Peers.history.swap_remove("B")
    Peers.rival_saves = [("A", "Nimbus one!\nNimbus two\nNimbus three")]
    expect run_command(undo) == CommandResult {
      exit_code: 3,
      stdout: """
        A
          1 skipped (since rewritten or removed): Nimbus one
          2 - Nimbus two
          2 + Acme two
        B
          1 skipped (since rewritten or removed): Nimbus
        Made 1 replacement in 1 page.
        Skipped 2 passages.

        """,
    }

    expect Peers.text("A") == "Nimbus one!\nAcme two\nNimbus three"
    expect run_command(undo).stdout.ends_with("Skipped 2 passages.\n")
  })
}

test "undo leaves a change that a colleague made first, though it's the same as ours" {
  with_wiki([("A", "Acme")], () => {
    Peers.rival_saves = [("A", "Nimbus")]
    expect run_command(apply).exit_code == 0 and run_command(undo).exit_code == 0
    expect Peers.text("A") == "Nimbus"
  })
}

test "whatever fails in a rename, undo restores every page" {
  with_wiki(linked, () => {
    _ = simulate(() => run_command(apply))
    run = run_command(undo)
    expect run.exit_code == if has_record() { 0 } else { 2 }
    scenarios.wait(1m)
    for (name, text) in linked { expect Peers.text(name) == text }
  })
}

test "whatever fails in an undo, running it again finishes it and keeps a colleague's work" {
  with_wiki(linked, () => {
    expect run_command(apply).exit_code == 0
    Peers.rival_saves = [("B", "# Nimbus setup\nNimbus")]
    _ = simulate(() => run_command(undo))
    expect run_command(undo).exit_code == 0
    expect Peers.text("A") == linked[0].1 and Peers.text("B") == "# Acme setup\nNimbus"
  })
}

// A wiki that refuses a page, fails or makes no sense.
import server/scenarios { CommandResult, Peers, run_command, set_peer }
import ../fake_wiki { FakeWiki, Glitch }
import ./harness { apply, preview, with_wiki }
import ./mishaps { Mishap, run_despite }

with scenarios
with Peers = FakeWiki {}

// ## Trouble with one page

test "a page that can't be saved is reported, and a later run does it" {
  (mishap, exit_code) = each((Mishap.locked, 3), (Mishap.save_fails, 1))
  with_wiki([("A", "Acme"), ("B", "Acme")], () => {
    expect run_despite([("A", mishap)], apply).exit_code == exit_code
    expect Peers.text("B") == "Nimbus"
    expect run_command(apply).exit_code == 0 and Peers.text("A") == "Nimbus"
  })
}

test "a page that can't be read is reported, and the others go on" {
  (mishap, exit_code, row) = each(
    (Mishap.hidden, 3, "refused: the wiki answered 403"),
    (Mishap.read_fails, 1, "unfinished: the wiki answered 500"),
  )
  with_wiki([("A", "Acme"), ("B", "Acme")], () => {
    run = run_despite([("A", mishap)], preview)
    expect run.exit_code == exit_code
    expect run.stdout.starts_with("A\n  {row}\nB\n  1 - Acme\n")
  })
}

test "a save isn't believed unless the wiki confirms it as the next revision" {
  with_wiki([("A", "Acme")], () => {
    Peers.glitches = [Glitch { call: "PUT page A", body: each(`{"revision":1}`, "<html>") }]
    expect run_command(apply).exit_code == 1
    Peers.glitches = []
    expect run_command(apply).exit_code == 0 and Peers.text("A") == "Nimbus"
  })
}

test "a page with half a character is refused, and not saved with another in its place" {
  with_wiki([("A", "Acme"), ("B", "Acme")], () => {
    Peers.glitches = [
      Glitch { call: "GET page A", body: `{"revision":1,"text":"Acme \ud83d"}` },
      Glitch {
        call: "GET page B",
        body: `{"revision":1,"text":"Acme \ud83d\ude00 \ufffd \\ud83d","comment":"\ud83d"}`,
      },
    ]
    Peers.seen.add(("B", "Acme"))  // The glitch is what reading it gives.
    run = run_command(apply)
    expect Peers.history["A"].size == 1 and Peers.text("B") == "Nimbus 😀 \u{fffd} \\ud83d"
    expect run.exit_code == 3 and run.stdout.starts_with("A\n  refused: the page has half a")
  })
}

// ## Trouble with the whole wiki

test "the run stops if the wiki is down or rejects the token" {
  with_wiki([("A", "Acme")], () => {
    expect run_command("WIKI_TOKEN=wrong {preview}") == CommandResult {
      exit_code: 1,
      stderr: "wiki-rename: stopped early: the wiki answered 401\n",
    }

    set_peer("wiki", :down)
    expect run_command(preview).exit_code == 1
  })
}

test "the run stops at the first page if the wiki goes down" {
  with_wiki([("A", "Acme"), ("B", "Acme")], () => {
    Peers.read_errors["A"] = 503
    Peers.glitches = [Glitch { call: "GET pages", after: "GET page A", status: 503 }]
    run = run_command(apply)
    expect run.exit_code == 1 and run.stderr.contains("stopped early")
    expect not Peers.log.has("GET page B")
  })
}

test "the run stops if the list of pages is missing, unreadable or endless" {
  (status, body, why) = each(
    (404, "", "there's no wiki at this address"),
    (200, "<html>", "the wiki's reply can't be read"),
    (200, `{"pages":["A"],"next":"0"}`, "goes in a circle"),
  )
  with_wiki([("A", "Acme")], () => {
    Peers.glitches = [Glitch { call: "GET pages", status, body }]
    run = run_command(apply)
    expect run.exit_code == 1 and run.stderr.contains(why) and Peers.text("A") == "Acme"
  })
}

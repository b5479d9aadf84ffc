// These tests run the real main against a fake wiki, on a simulated machine.
import server/scenarios { CommandResult, Peers, peer_address, run_command, set_peer }
import ./fake_wiki { FakeWiki }

with scenarios
with Peers = FakeWiki {}

fn with_wiki(pages: [(Str, Str)], story: fn()) {
  for (name, text) in pages { Peers.write(name, text) }
  variables: [Str] = ["WIKI_URL={peer_address("wiki")}", "WIKI_TOKEN=placeholder-token"]
  scenarios.run(main, autostart: false, settings: variables, story)
}

const preview = "rename Acme Nimbus"

// ## Previews

test "a preview shows each line that would change, and each mention that would be left" {
  pages = [
    ("Guide", "# Acme setup\nRun `acme`.\nACME is Acme.\n"),
    ("Other", "Nothing here."),
    ("../A b&c", "See [[Guide#Acme setup]].\u{1b}"),
  ]
  with_wiki(pages, () => {
    expect run_command(preview) == CommandResult {
      stdout: """
        Guide
          1 - # Acme setup
          1 + # Nimbus setup
          2 left (code): Run `acme`.
          3 - ACME is Acme.
          3 + NIMBUS is Nimbus.
        ../A b&c
          1 - See [[Guide#Acme setup]].\u{fffd}
          1 + See [[Guide#Nimbus setup]].\u{fffd}
        Would make 4 replacements in 2 pages.

        """,
    }
  })
}

test "a preview shows both lines of a wrapped term" {
  with_wiki([("A", "a Acme\nCloud b\nc")], () => {
    expect run_command("rename 'Acme Cloud' Sky").stdout
      .starts_with("A\n  1 - a Acme\n  2 - Cloud b\n  2 + a Sky b\nWould")
  })
}

// ## Trouble

test "a page that can't be read is reported, and the others go on" {
  (status, exit_code, line) = each((403, 3, "refused"), (500, 1, "unfinished"))
  with_wiki([("A", "Acme"), ("B", "Acme")], () => {
    Peers.read_errors["A"] = status
    run = run_command(preview)
    expect run.exit_code == exit_code
    expect run.stdout.starts_with("A\n  {line}: the wiki answered {status}\nB\n  1 - Acme\n")
  })
}

test "the run stops if the wiki is down or rejects the token" {
  with_wiki([("A", "Acme")], () => {
    expect run_command("WIKI_TOKEN=wrong {preview}") == CommandResult {
      exit_code: 1,
      stderr: "wiki-rename: stopped early: the wiki answered 401\n",
    }

    set_peer("wiki", :down)
    expect run_command(preview).exit_code == 1
  })
}

test "bad terms and settings are refused" {
  with_wiki([], () => {
    expect run_command(
      each("rename Acme Acme", "rename '' a", "rename a 'b]]'", "WIKI_URL= {preview}")
    ).exit_code == 2
  })
}

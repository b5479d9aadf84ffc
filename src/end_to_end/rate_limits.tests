// A wiki that answers 429.
import server/scenarios { Peers, run_command }
import ../fake_wiki { FakeWiki, RateLimit }
import ./harness { apply, expect_ending, linked, preview, texts_of, undo, undo_preview, with_wiki }

with scenarios
with Peers = FakeWiki {}

fn numbered_pages(count: Size) -> List<(Text, Text)> {
  List.filled_by(count, number => ("P{number}", "Acme\n"))
}

test "one run gets through a wiki that has more pages than its rate limit allows calls" {
  pages = numbered_pages(150)
  with_wiki(pages, () => {
    Peers.rate_limit = RateLimit { allowance: 100, lasts: 3s }
    expect_ending(run_command(apply), 0, ["Made 150 replacements in 150 pages."])
    for (name, _) in pages { expect Peers.text(name) == "Nimbus\n" }
  })
}

test "whichever calls meet a limit that lifts within a minute, each run ends as it would without" {
  lasts = each(50ms, 3s, 60s)
  retry_after = each(none, some(1), some(lasts.seconds()))
  limit = RateLimit { allowance: each(1..=5), lasts, covers: each("", "PUT"), retry_after }

  with_wiki(linked, () => {
    commands: [Str] = [preview, apply, undo_preview, undo]
    untroubled = commands.map(command => run_command(command.replace("record r", "record s")))
    Peers.rate_limit = limit
    for index, command in commands {
      calls = Peers.log.size
      expect run_command(command) == untroubled[index]
      expect Peers.log.size - calls < 250  // It pauses between tries.
    }

    for (name, text) in linked { expect Peers.text(name) == text }
  })
}

test "whenever a limit starts that doesn't lift, the run ends within five minutes" {
  covers: Text = each("", "PUT")
  allowance = each(0..if covers == "" { 13 } else { 5 })
  retry_after = each(none, some(1), some(60), some(120), some(3600))
  with_wiki(numbered_pages(5), () => {
    Peers.rate_limit = RateLimit { allowance, lasts: 24h, covers, retry_after }
    expect scenarios.start_command(apply).wait_for_exit(5m) == 1
  })
}

test "a page that's made again while its save waits for a limit is a conflict" {
  limit = each(
    RateLimit { allowance: 3, lasts: 20s },
    RateLimit { allowance: 0, lasts: 20s, covers: "PUT" },
  )
  with_wiki([("P", "Acme\n")], () => {
    Peers.rate_limit = RateLimit { ..limit, retry_after: each(none, some(20)) }
    run = scenarios.start_command(apply)
    scenarios.wait(15s)
    expect Peers.log.has("PUT page P")
    Peers.make_again("P", ["Our Acme\n"])
    Peers.rate_limit = none
    expect run.wait_for_exit(1m) == 0 and texts_of("P") == ["Our Acme\n", "Our Nimbus\n"]
  })
}

test "a page that always gets 429 doesn't hold up the others" {
  with_wiki(numbered_pages(4), () => {
    limited = Map.of_pairs<Text, Int>([("P0", 429), ("P2", 429)])
    if each(true, false) { Peers.read_errors = limited } else { Peers.save_errors = limited }
    run = run_command(apply)
    expect run.stdout.contains("P2\n  unfinished: the wiki answered 429\n")
    expect_ending(run, 1, [
      "Made 2 replacements in 2 pages.",
      "Couldn't finish 2 pages. Run the same command again.",
    ])
  })
}

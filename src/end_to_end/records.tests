// Which runs may use a record, and what becomes of one that's damaged.
import tasks
import server/scenarios { CommandResult, Peers, peer_address, run_command }
import ../fake_wiki { FakeWiki, Glitch }
import ./harness { apply, expect_exact_undo, keeping, undo, undo_preview, with_a, with_wiki }
import ./record_files { campaign_file, edit_record, page_file }

with scenarios
with Peers = FakeWiki {}

// ## Whose record it is

test "undo needs a record" {
  with_wiki([], () => { expect run_command(each(undo, undo_preview)).exit_code == 2 })
}

test "a record isn't used for other terms or another wiki" {
  with_wiki([("A", "Acme")], () => {
    expect run_command(apply).exit_code == 0
    other =
      run_command(each("rename Acme Sky --record r", "WIKI_URL={peer_address("other")} {apply}"))
    expect other.exit_code == 2 and other.stderr.starts_with("wiki-rename: the record is ")
  })
}

test "a final slash doesn't make it another wiki, and a tab that's shown as a space is kept" {
  with_wiki([("P", "Use\tAcme\n")], () => {
    expect run_command(apply) == CommandResult {
      stdout: "P\n  1 - Use Acme\n  1 + Use Nimbus\nMade 1 replacement in 1 page.\n",
    }

    expect Peers.text("P") == "Use\tNimbus\n"
    expect run_command("WIKI_URL={peer_address("wiki")}/ {undo}").exit_code == 0
    expect Peers.text("P") == "Use\tAcme\n"
  })
}

test "a run that stops before the wiki has listed its pages records no exceptions and no article" {
  with_wiki([("A", "an Acme\n"), ("B", "an Acme\n")], () => {
    Peers.glitches = [Glitch { call: "GET pages", status: 503 }]
    expect run_command(keeping("page A", "{apply} --article an")).exit_code == 1
    expect Peers.log.all(call => call == "GET pages")
    Peers.recover()
    expect run_command(keeping("page B", with_a)).exit_code == 0
    expect Peers.text("A") == "a Nimbus\n" and Peers.text("B") == "an Acme\n"
  })
}

test "two runs at once rename each page once, with one record or with two" {
  records: [Str] = ["r", each("r", "s")]
  with_wiki([("A", "Acme"), ("B", "acme")], () => {
    runs = simulate(only: [], () => {
      tasks.map(
        records,
        folder => run_command("rename Acme 'Acme Cloud' --record {folder} --apply"),
      )
    })

    expect runs.any(run => run.exit_code == 0)
    expect runs.all(run => run.exit_code == 0 or run.stderr.contains("another run is using"))
    expect Peers.text("A") == "Acme Cloud" and Peers.text("B") == "acme cloud"
  })
}

test "a run keeps others out of its record until it ends" {
  with_wiki([("A", "Acme")], () => {
    for i in 0..15 { Peers.rival_saves.push(("A", "Acme {i}")) }
    runs = tasks.map([true, false], is_first => {
      while not is_first and not Peers.log.has("PUT page A") { scenarios.wait(1ms) }
      if is_first { run_command(apply) } else { run_command(undo) }
    })

    expect runs[0].exit_code == 0 and Peers.text("A") == "Nimbus 14"
    expect runs[1]
      == CommandResult { exit_code: 2, stderr: "wiki-rename: another run is using the record\n" }
  })
}

// ## Damage

test "a record survives a power cut, even if an earlier run couldn't sync its folder" {
  with_wiki([("A", "Acme")], () => {
    expect simulate(
      replay: "error(Disk.sync_yielding, 1, failed(other)), late_power_loss(after_failed_sync, 1)",
      () => run_command(apply),
    ).exit_code == 2
    expect run_command(apply).exit_code == 0
    expect_exact_undo([("A", "Acme")])
  })
}

test "a damaged record isn't taken for an empty one" {
  with_wiki([("A", "Acme")], () => {
    expect run_command(apply).exit_code == 0
    scenarios.write_file(page_file("A"), "")
    run = run_command(each(apply, undo))
    expect run.exit_code == 2 and run.stderr.starts_with("wiki-rename: the record is damaged")
  })
}

test "a record whose exceptions are damaged isn't taken to have none" {
  with_wiki([("A", "Acme")], () => {
    expect run_command(keeping("page A")).exit_code == 0
    edit_record(campaign_file, "page A", "pa")
    run = run_command(apply)
    expect run.exit_code == 2 and run.stderr.contains("damaged") and Peers.text("A") == "Acme"
  })
}

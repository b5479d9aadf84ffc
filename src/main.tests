// The command line. The other tests that run the real main are in end_to_end/, by subject.
import server/scenarios { Peers, run_command }
import ./end_to_end/harness { apply, expect_refused, preview, with_wiki }
import ./fake_wiki { FakeWiki }

with scenarios
with Peers = FakeWiki {}

test "bad terms and settings are refused" {
  with_wiki([], () => {
    expect run_command(
      each(
        "rename Acme Acme --record r",
        "rename '' a --record r",
        "rename a 'b]]' --record r",
        "WIKI_URL= {preview}",
      )
    ).exit_code == 2
  })
}

test "an option with a value is refused if it's given twice, before anything is called or written" {
  (option, arguments) = each(
    ("--keep", "--record x --keep a --keep b"),
    ("--keep", "--keep=a --record x --keep a"),
    ("--article", "--record x --article a --article a"),
    ("--record", "--record x --record y"),
  )
  command = each("rename Acme Nimbus --apply", "rename Acme Nimbus", "undo --apply")
  with_wiki([("A", "Acme"), ("B", "Acme")], () => {
    scenarios.write_file("a", "page A")
    scenarios.write_file("b", "page B")
    expect_refused("{command} {arguments}", "{option} was given twice")
    scenarios.main_host()
      .edit_disk(disk => { expect not disk.is_folder("x") and not disk.is_folder("y") })
  })
}

test "--apply may be given twice" {
  with_wiki([("A", "Acme")], () => {
    expect run_command("{apply} --apply").exit_code == 0 and Peers.text("A") == "Nimbus"
  })
}

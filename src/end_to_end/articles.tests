// Renames with --article.
import server/scenarios { CommandResult, Peers, run_command }
import ../article_model
import ../fake_wiki { FakeWiki }
import ./harness {
  apply, expect_ending, expect_exact_undo, expect_refused, expect_round_trip, preview, undo, with_a,
  with_wiki,
}
import ./mishaps { run_despite }
import ./record_files { has_record }

with scenarios
with Peers = FakeWiki {}

// ## Which articles change

test "an article and its mention count as one replacement" {
  expect_round_trip(
    "Acme Nimbus --article a",
    "An Acme key needs an Acme account, not a Acme login.\nGET AN ACME KEY from an old Acme admin.\n",
    "A Nimbus key needs a Nimbus account, not a Nimbus login.\nGET A NIMBUS KEY from an old Nimbus admin.\n",
    5,
  )
}

test "A becomes An, or AN before a mention in capitals" {
  expect_round_trip(
    "Zeta Orbit --article an",
    "A Zeta key, a zeta tip, A ZETA DEAL, a Zeta-based app, a banana Zeta.\n",
    "An Orbit key, an orbit tip, AN ORBIT DEAL, an Orbit-based app, a banana Orbit.\n",
    5,
  )
}

test "the end of a word isn't an article, though its mention is replaced" {
  expect_round_trip(
    "Zeta Orbit --article an",
    "Q&A Zeta, N/A Zeta, USB-A Zeta, run -a zeta, Ka'a Zeta, (a Zeta), 'a Zeta'\n- a Zeta\n",
    "Q&A Orbit, N/A Orbit, USB-A Orbit, run -a orbit, Ka'a Orbit, (an Orbit), 'an Orbit'\n- an Orbit\n",
    8,
  )
}

test "A becomes An before a term that was typed in capitals" {
  expect_round_trip("NASA ESA --article an", "A NASA probe\n", "An ESA probe\n", 1)
}

test "emphasis and the start of a link stay between an article and its mention" {
  expect_round_trip(
    "Acme Nimbus --article a",
    "an **Acme** key, an  _Acme_ tip, an [Acme key](/keys), an [[Keys|Acme key]], an (Acme) box\n",
    "a **Nimbus** key, a  _Nimbus_ tip, a [Nimbus key](/keys), a [[Keys|Nimbus key]], an (Nimbus) box\n",
    5,
  )
}

test "a line break stays between an article and its mention, and both lines are shown" {
  expect_round_trip(
    "Acme Nimbus --article a",
    "Get an\nAcme key, or an\n\nAcme tip.\n- an\n- Acme\n",
    "Get a\nNimbus key, or an\n\nNimbus tip.\n- an\n- Nimbus\n",
    3,
    rows: [
      "1 - Get an",
      "1 + Get a",
      "2 - Acme key, or an",
      "2 + Nimbus key, or an",
      "4 - Acme tip.",
      "4 + Nimbus tip.",
      "6 - - Acme",
      "6 + - Nimbus",
    ],
  )
}

test "an article is found directly after an emoji" {
  expect_round_trip(
    "Acme Nimbus --article a",
    "⚠\u{fe0f}An Acme key\n",
    "⚠\u{fe0f}A Nimbus key\n",
    1,
  )
}

test "without --article, a term that reads as an article counts as any other" {
  expect_round_trip("an a", "an an", "a a", 2)
}

test "articles are found afresh after a conflict" {
  with_wiki([("A", "an Acme")], () => {
    Peers.rival_saves = [("A", "an old Acme, an Acme")]
    expect run_command(with_a).exit_code == 0 and Peers.text("A") == "an old Nimbus, a Nimbus"
  })
}

test "whatever comes before each mention, just the articles that should change do" (
  phrases: article_model.Phrases,
) {
  choice: Str? = each(none, some("a"), some("an"))
  option = choice.map(article => "--article {article}") else ""
  before = phrases.map(phrase => phrase.before()).join("")
  made = "Made {phrases.count(phrase => phrase.is_replaced()).with_noun("replacement")} in"
  with_wiki([("P", before)], () => {
    run = run_command("{apply} {option}")
    expect Peers.text("P") == phrases.map(phrase => phrase.after(choice)).join("")
    expect run.exit_code == 0 and run.stdout.contains(made)
    expect run_command(undo).stdout.contains(made) and Peers.text("P") == before
  })
}

// ## Undoing

test "undo takes an article's line and its mention's each by itself, and counts them once" {
  (rewritten, half_undone, skipped, first_count) = each(
    ("Get a\nNimbus keys", "Get an\nNimbus keys", "2 skipped", 0),
    ("Get your\nNimbus key", "Get your\nAcme key", "1 skipped", 1),
  )
  with_wiki([("P", "Get an\nAcme key")], () => {
    expect run_command(with_a).exit_code == 0
    Peers.write("P", rewritten)
    run = run_command(undo)
    expect run.exit_code == 3 and Peers.text("P") == half_undone
    expect run.stdout.contains(skipped) and run.stdout.contains("Made {first_count} replacement")

    Peers.write("P", half_undone.replace("keys", "key").replace("your", "a"))
    run_again = run_command(undo)
    expect run_again.exit_code == 0 and Peers.text("P") == "Get an\nAcme key"
    expect run_again.stdout.contains("Made {1 - first_count} replacement")
  })
}

test "undo restores an article after someone has put a line between it and its mention" {
  with_wiki([("P", "Get an\nAcme key")], () => {
    expect run_command(with_a).exit_code == 0
    Peers.write("P", "Get a\npassword for your\nNimbus key")
    expect_exact_undo([("P", "Get an\npassword for your\nAcme key")])
  })
}

test "whatever fails, an article is saved together with its mention, and undone with it" {
  with_wiki([("A", "an\nAcme")], () => {
    _ = simulate(() => run_command(with_a))
    expect run_command(if has_record() { "{apply}" } else { "{with_a}" }).exit_code == 0
    expect Peers.history["A"].map(save => save.text) == ["an\nAcme", "a\nNimbus"]
    expect_ending(run_command(undo), 0, ["Made 1 replacement in 1 page."])
    expect Peers.text("A") == "an\nAcme"
  })
}

// ## The record's choice

test "a later rename uses the record's article, and refuses the other" {
  with_wiki([("A", "an Acme key\n"), ("B", "an Acme key\n")], () => {
    expect run_despite([("B", :locked)], with_a).exit_code == 3
    expect Peers.text("A") == "a Nimbus key\n"
    expect_refused("{each(apply, preview)} --article an", "the record has --article a\n")
    expect run_command(apply).exit_code == 0 and Peers.text("B") == "a Nimbus key\n"
    expect run_command(with_a)
      == CommandResult { stdout: "Made 0 replacements in 0 pages.\nAn earlier run did 2 pages.\n" }
    expect Peers.history["A"].size == 2 and Peers.history["B"].size == 2
  })
}

test "an article is a or an, and is refused by an undo or a campaign that began without one" {
  with_wiki([("P", "an Acme key\n")], () => {
    expect_refused("{apply} --article {each("the", "A", "''")}", "--article")
    expect run_command(apply).exit_code == 0 and Peers.text("P") == "an Nimbus key\n"
    expect_refused(with_a, "began without --article")
    expect_refused("{undo} --article a", "an undo takes no --article")
  })
}

test "a preview doesn't fix the article, and an undo refuses even the record's own" {
  with_wiki([("A", "an Acme")], () => {
    expect run_command("{preview} --article an").exit_code == 0
    expect run_command(with_a).exit_code == 0 and Peers.text("A") == "a Nimbus"
    expect_refused("{undo} --article a", "an undo takes no --article")
    expect_exact_undo([("A", "an Acme")])
  })
}

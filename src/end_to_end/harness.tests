// What the tests in this folder share. They run the real main against a fake wiki, on a simulated
// machine. There's a file for each subject, and src/main.tests has those of the command line.
//
// In a page's text, @ always marks a mention that a rename changes. One that stays is spelled out.
import server/scenarios { CommandResult, Peers, peer_address, run_command }
import ../fake_wiki { FakeWiki }
import ../link_model { Pages }
import ../main

with scenarios
with Peers = FakeWiki {}

// Each page is a name and a text. A name that's repeated gives that page another revision.
pub fn with_wiki(pages: [(Text, Text)], story: fn()) {
  for (name, text) in pages { Peers.write(name, text) }
  variables: [Str] = ["WIKI_URL={peer_address("wiki")}", "WIKI_TOKEN=placeholder-token"]
  scenarios.run(main.main, autostart: false, settings: variables, story)
}

// ## Commands

pub const preview = "rename Acme Nimbus --record r"
pub const apply = "{preview} --apply"
pub const with_a = "{apply} --article a"
pub const undo_preview = "undo --record r"
pub const undo = "{undo_preview} --apply"

// A preview, whose new term contains the old.
pub const to_cloud = "rename Acme 'Acme Cloud' --record r"

// Writes a file of exceptions, and returns the command with that file.
pub fn keeping(file: Str, command: Str = apply) -> Text {
  scenarios.write_file("keep.txt", file)
  "{command} --keep keep.txt"
}

// ## Pages

// Two small wikis, in which one page has a mention, and a link to a heading in the other.
pub const linked: List<(Text, Text)> = [("A", "Acme: [[B#Acme setup]]"), ("B", "# Acme setup")]
pub const heading_and_link: List<(Text, Text)> = [("G", "# Acme\n"), ("H", "Acme: [[G#Acme]]\n")]

// A wiki with a file of exceptions, whose second line has a typo and so covers nothing.
pub const typo_pages: List<(Text, Text)> = [("A", "Acme Corp and Acme\n"), ("Changelog", "Acme\n")]
pub const with_typo = "phrase Acme Corp\npage Chnagelog\n"

pub fn texts_of(page: Str) -> List<Text> { Peers.history[page].map(revision => revision.text) }

pub fn latest_pages() -> Pages { Pages { headings: Peers.text("G"), links: Peers.text("H") } }

// ## What a run prints

// The start of each row for a line that's left, such as "1 left (code)".
pub fn left_rows(report: Str) -> List<Text> {
  report.lines().filter(row => row.contains(" left (")).map(row => "{row.cut(':').0.trim()}")
}

pub fn broken_rows(report: Str) -> List<Text> {
  report.lines().filter_map(row => row.strip_prefix("Broken link: ").map(link => "{link}"))
}

pub fn kept_rows(report: Str) -> List<Text> {
  report.lines().filter(row => row.starts_with("Kept")).map(row => "{row}")
}

pub fn expect_ending(run: CommandResult, exit_code: Int, lines: [Str]) {
  expect run.exit_code == exit_code and run.stdout.lines().last_items(lines.size) == lines
}

// ## Runs that check themselves

pub fn expect_exact_undo(pages: [(Text, Text)]) {
  expect run_command(undo).exit_code == 0
  for (name, text) in pages { expect Peers.text(name) == text }
}

pub fn expect_broken(command: Str, link: Str) {
  run = run_command(command)
  expect run.exit_code == 3 and run.stdout.contains("Broken link: {link}, line 1\n")
}

pub fn expect_refused(command: Str, why: Str) {
  calls = Peers.log.size
  run = run_command(command)
  expect run.exit_code == 2 and run.stderr.contains(why) and Peers.log.size == calls
}

pub fn expect_nothing_saved(command: Str) {
  history = Peers.history
  _ = run_command(command)
  expect Peers.history == history
}

// In a wiki whose one page is `before`, previews a rename, makes it and undoes it. `rows` are those
// that the rename has to print for that page.
pub fn expect_round_trip(terms: Str, before: Str, after: Str, count: Int, rows: [Text]? = none) {
  total = "{count.with_noun("replacement")} in 1 page."
  with_wiki([("P", before)], () => {
    shown = run_command("rename {terms} --record r")
    listing = shown.stdout.trim_suffix("Would make {total} Add --apply to save.\n")
    expect shown.exit_code == 0
    if rows is some(wanted) {
      expect listing == "P\n{wanted.map(row => "  {row}\n").join("")}"
    }

    expect run_command("rename {terms} --record r --apply")
      == CommandResult { stdout: "{listing}Made {total}\n" }
    expect Peers.text("P") == after
    expect_ending(run_command(undo), 0, ["Made {total}"])
    expect Peers.text("P") == before
  })
}

// Headings that a rename or an undo would give the same name.
import server/scenarios { CommandResult, Peers, run_command }
import ../fake_wiki { FakeWiki }
import ../link_model { Name, Names, Pages, Steps }
import ./harness { apply, expect_exact_undo, latest_pages, linked, to_cloud, undo, with_wiki }
import ./mishaps { Mishap, run_despite }

with scenarios
with Peers = FakeWiki {}

// ## In a rename

const plans_and_home: List<(Text, Text)> = [
  ("Plans", "# Acme Cloud\nHosted.\n# Acme\nRun Acme yourself.\n"),
  ("Home", "See [[Plans#Acme]].\n"),
]

test "a heading is left if another has its new name, and so is a link to it" {
  listing = """
    Plans
      3 left (another heading has that name): # Acme
      4 - Run Acme yourself.
      4 + Run Acme Cloud yourself.
    Home
      1 left (link to no heading that's renamed): See [[Plans#Acme]].

    """
  with_wiki(plans_and_home, () => {
    expect run_command(to_cloud) == CommandResult {
      exit_code: 3,
      stdout: "{listing}Would make 1 replacement in 1 page. Add --apply to save.\n",
    }

    expect run_command("{to_cloud} --apply")
      == CommandResult { exit_code: 3, stdout: "{listing}Made 1 replacement in 1 page.\n" }
    expect Peers.text("Plans") == "# Acme Cloud\nHosted.\n# Acme\nRun Acme Cloud yourself.\n"
    expect Peers.history["Home"].size == 1
    expect_exact_undo(plans_and_home)
  })
}

test "headings that would get one name are left, unless they have one already" {
  page = "# Acme vs Nimbus\n# Nimbus vs Acme\n# Acme tips\n# ACME tips\n"
  with_wiki([("A", page)], () => {
    expect run_command(apply) == CommandResult {
      exit_code: 3,
      stdout: """
        A
          1 left (another heading has that name): # Acme vs Nimbus
          2 left (another heading has that name): # Nimbus vs Acme
          3 - # Acme tips
          3 + # Nimbus tips
          4 - # ACME tips
          4 + # NIMBUS tips
        Made 2 replacements in 1 page.

        """,
    }

    expect Peers.text("A") == "# Acme vs Nimbus\n# Nimbus vs Acme\n# Nimbus tips\n# NIMBUS tips\n"
    expect_exact_undo([("A", page)])
  })
}

test "a run that finishes an earlier one still lists its heading, and leaves the link" {
  with_wiki([plans_and_home[0], ("Home", "Acme: [[Plans#Acme]]")], () => {
    mishap = each(Mishap.save_fails, Mishap.read_fails)
    expect run_despite([("Home", mishap)], "{to_cloud} --apply").exit_code == 1
    run = run_command("{to_cloud} --apply")
    expect run.exit_code == 3 and Peers.text("Home") == "Acme Cloud: [[Plans#Acme]]"
    expect run.stdout.starts_with("Plans\n  3 left (another heading has that name): # Acme\nHome\n")
  })
}

test "a heading is left if a colleague takes its new name meanwhile" {
  with_wiki(linked, () => {
    Peers.rival_saves = [("B", "# nimbus  SETUP\n# Acme setup")]
    expect run_command(apply).exit_code == 3 and Peers.text("A") == "Nimbus: [[B#Acme setup]]"
    expect Peers.text("B") == "# nimbus  SETUP\n# Acme setup"
  })
}

test "whatever the headings, a rename keeps them apart and each link keeps its section" (
  names: Names,
) {
  terms = each(link_model.term_pairs)
  before = Pages { headings: link_model.heading_page(names), links: link_model.link_page(Name.all) }
  pages: List<(Text, Text)> = [("G", before.headings), ("H", before.links)]
  with_wiki(pages, () => {
    run = run_command("rename {terms} --record r --apply")
    link_model.expect_links_kept(before, latest_pages(), run.stdout)
    link_model.expect_headings_kept_apart(before, latest_pages())
    _ = run_command(undo)
    expect latest_pages() == before
  })
}

// ## In an undo

test "undo skips a heading whose old name a colleague has taken, and the links to it" {
  with_wiki([("G", "# Acme\nUse Acme.\n"), ("H", "[[G#Acme]]\n")], () => {
    expect run_command(apply).exit_code == 0
    Peers.write("G", "{Peers.text("G")}# Acme\nThe old name.\n")
    expect run_command(undo) == CommandResult {
      exit_code: 3,
      stdout: """
        G
          1 skipped (another heading has that name): # Nimbus
          2 - Use Nimbus.
          2 + Use Acme.
        H
          1 skipped (link to a heading that keeps the new name): [[G#Nimbus]]
        Made 1 replacement in 1 page.
        Skipped 2 passages.

        """,
    }

    expect run_command(undo).stdout.ends_with("Skipped 2 passages.\n")
    expect Peers.text("G") == "# Nimbus\nUse Acme.\n# Acme\nThe old name.\n"
    expect Peers.text("H") == "[[G#Nimbus]]\n"
  })
}

test "whatever colleagues do to the headings, undo merges none and each link keeps its section" (
  names: Names,
  steps: Steps,
) {
  terms = each(link_model.term_pairs)
  with_wiki([("G", link_model.heading_page(names)), ("H", link_model.link_page(names))], () => {
    _ = run_command("rename {terms} --record r --apply")
    Peers.write("G", link_model.after_steps(Peers.text("G"), steps))
    before = latest_pages()
    run = run_command(undo)
    link_model.expect_links_kept(before, latest_pages(), run.stdout)
    link_model.expect_no_headings_merged(before, latest_pages())
  })
}

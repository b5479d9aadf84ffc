// Records that earlier releases wrote, which have to continue and undo.
import server/scenarios { Peers, run_command }
import ../fake_wiki { FakeWiki }
import ./harness {
  apply, expect_broken, expect_exact_undo, expect_refused, keeping, kept_rows, left_rows, preview,
  typo_pages, undo, undo_preview, with_a, with_typo, with_wiki,
}
import ./mishaps { run_despite }
import ./record_files {
  campaign_file, edit_record, leave_first_release_in_doubt, page_file, rename_as_first_release,
}

with scenarios
with Peers = FakeWiki {}

// ## Undoing

test "undo gives back exactly the pages whose headings were merged or addresses changed" {
  (from, to, g, h) = each(
    ("Acme", "Acme Cloud", "# Acme Cloud\nHosted.\n# @\nRun @.", "[[G#@]] [[G#Acme Cloud]]"),
    ("Acme", "Acme Cloud", "# @\n# Acme Cloud", "[[G#@]] [[G#Acme Cloud]]"),
    ("Acme", "Nimbus", "# @ vs Nimbus\n# Nimbus vs @", "[[G#@ vs Nimbus]] [[G#Nimbus vs @]]"),
    ("Acme Cloud", "Acme", "# @ Cloud\n# @", "[[G#@ Cloud]] [[G#@]]"),
    ("Acme", "Nimbus", "# /srv/@\n@-docs.example.com", "[[G#/srv/@]]"),
    ("Acme", "Nimbus", "# Acme\n# Nimbus\nThe run was cut off before this page.", "[[G#@]]"),
  )
  with_wiki([("G", g), ("H", h)], () => {
    rename_as_first_release(from, to)
    expect_exact_undo([("G", g.replace("@", from)), ("H", h.replace("@", from))])
  })
}

test "undo skips a heading whose old name is kept by another that it skips" {
  with_wiki([("G", "# @ Cloud\n# @\n"), ("H", "[[G#@ Cloud]] [[G#@]]")], () => {
    rename_as_first_release("Acme Cloud", "Acme")
    Peers.write("G", "# Acme Cloud\n# Acme\n# Acme Cloud Cloud\n")
    expect run_command(undo).stdout
      .ends_with("Made 0 replacements in 0 pages.\nSkipped 3 passages.\n")
  })
}

test "a rename from before HTML tags were left is undone exactly" {
  page = "Run <code>@ up</code> for @.\n\n<PRE class=\"sh\">\n@ install\n\n# @\n</PRE>\n\n"
    + "@ has a `<pre>` tag, says @.\n"
  with_wiki([("P", page)], () => {
    rename_as_first_release("Acme", "Nimbus")
    expect_exact_undo([("P", page.replace("@", "Acme"))])
  })
}

test "a rename from before backslashed quotations were left is undone exactly" {
  with_wiki([("P", `\"@\" @`)], () => {
    rename_as_first_release("Acme", "Nimbus")
    expect_exact_undo([("P", `\"Acme\" Acme`)])
  })
}

// ## Continuing

test "a second rename finishes the first release's, and still lists a heading that was left" {
  with_wiki([("G", "# Acme\n"), ("H", "@: [[G#Acme]]\n# Acme\n# Nimbus")], () => {
    if each(true, false) {
      rename_as_first_release("Acme", "Nimbus")
      left = `{"line_number":1,"line":"Acme: [[G#Acme]]","reason":"no_heading"},`
        + `{"line_number":2,"line":"# Acme","reason":"name_taken"}`
      edit_record(page_file("H"), `"left":[]`, "\"left\":[{left}]")
    } else {
      Peers.write("H", Peers.text("H").replace("@", "Acme"))
      _ = run_despite([("G", :locked)], apply)
    }

    for _ in 0..2 {
      run = run_command(apply)
      expect run.exit_code == 3
        and left_rows(run.stdout) == ["2 left (another heading has that name)"]
      expect Peers.text("H") == "Nimbus: [[G#Nimbus]]\n# Acme\n# Nimbus"
    }

    expect_exact_undo([("G", "# Acme\n"), ("H", "Acme: [[G#Acme]]\n# Acme\n# Nimbus")])
  })
}

test "a link that's broken by finishing or undoing the first release's rename is reported" {
  (from, to, headings, command, link) = each(
    ("Acme", "Nimbus", "# /srv/@", apply, "[[G#/srv/Acme]]"),
    ("Acme", "Nimbus", "# /srv/@", undo, "[[G#/srv/Nimbus]]"),
    ("Acme Cloud", "Acme", "# @ Cloud\n# @", undo, "[[G#Acme Cloud]]"),
  )
  with_wiki([("G", headings), ("H", link)], () => {
    rename_as_first_release(from, to)
    expect_broken(command, "{link} in H")
  })
}

test "a record from before exceptions has none, and can be continued and undone" {
  with_wiki([("A", "@"), ("B", "Acme")], () => {
    rename_as_first_release("Acme", "Nimbus")
    expect run_command(keeping("page A")).exit_code == 2 and Peers.text("B") == "Acme"
    expect run_command(each("{apply}", keeping("# None"))).exit_code == 0
    expect Peers.text("B") == "Nimbus"
    expect_exact_undo([("A", "Acme"), ("B", "Acme")])
  })
}

test "a record from before articles has none" {
  with_wiki([("A", "an @"), ("B", "an Acme")], () => {
    rename_as_first_release("Acme", "Nimbus")
    expect_refused(with_a, "began without --article")
    expect run_command(apply).exit_code == 0 and Peers.text("B") == "an Nimbus"
  })
}

test "the Kept lines aren't owed by an undo, or by an earlier release's record" {
  is_earlier = each(true, false)
  with_wiki(typo_pages, () => {
    expect run_despite([("Changelog", :outage)], keeping(with_typo)).stderr
      .contains("stopped early")
    if is_earlier { edit_record(campaign_file, `,"owes_kept_lines":true`, "") }
    run = run_command(if is_earlier { each(preview, apply) } else { each(undo_preview, undo) })
    expect run.exit_code == 0 and kept_rows(run.stdout).is_empty()
  })
}

// ## Saves that were left in doubt

test "an unconfirmed rename from before HTML tags were left isn't sent as it was" {
  with_wiki([("P", "<code>@</code> @")], () => {
    leave_first_release_in_doubt("Acme", "Nimbus")
    expect run_despite([("P", :locked)], apply).stdout
      .starts_with("P\n  refused: the wiki answered 403\n")
    for command in [preview, apply] {
      run = run_command(command)
      expect run.exit_code == 0 and run.stdout.contains(" 1 replacement in 1 page.")
    }

    expect Peers.text("P") == "<code>Acme</code> Nimbus"
    expect_exact_undo([("P", "<code>Acme</code> Acme")])
  })
}

test "an earlier release's unconfirmed rename isn't sent if it changes what's now left" {
  (from, to, planned_then, planned_now) = each(
    ("Acme", "Nimbus", "⚠\u{fe0f}formerly @, @", "⚠\u{fe0f}formerly Acme, @"),
    ("Cloud", "Acme Cloud", "⚠\u{fe0f}Acme @, @", "⚠\u{fe0f}Acme Cloud, @"),
    ("Acme", "Nimbus", `\"@\", @`, `\"Acme\", @`),
  )
  with_wiki([("P", planned_then)], () => {
    leave_first_release_in_doubt(from, to)
    edit_record(campaign_file, `"direction"`, `"exceptions":["phrase formerly Acme"],"direction"`)
    expect run_command("rename {from} '{to}' --record r --apply").exit_code == 0
    expect Peers.text("P") == planned_now.replace("@", to)
    expect_exact_undo([("P", planned_then.replace("@", from))])
  })
}

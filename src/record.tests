import system { FakeDisk }

with Fs, Disk, FileInfo, FileControl = FakeDisk.new()

const campaign = Campaign {
  id: "1",
  wiki_url: "https://wiki.example",
  old_term: "a",
  new_term: "b",
}

fn entry_for(page: Str) -> Entry {
  base = Page { revision: 1, text: "x a" }
  plan = Plan { edits: [edits.Edit { at: 2, before: "a", after: "b" }] }
  Entry { page, rename: Attempt { base, plan } }
}

fn begin(pages: [Str]) {
  _lock = lock("r")
  var record = Record("r", campaign)
  record.save_campaign()
  for page in pages { record.save(entry_for(page)) }
}

test "a record reads back, whatever its pages are called" {
  pages: [Str] = ["A", "a", "../a/b", "x".repeat(999)]
  expect load("r") is none
  begin(pages)
  record = load("r") else panic("it was just saved")
  expect record.campaign == campaign
  expect record.entries == Map.of(pages, page => ("{page}", entry_for(page)))
}

test "a damaged record is refused" {
  begin(["A"])
  path: Path = "r/{file_name("A")}"
  (part, damage) = each(("x a", "x c"), (`"A"`, `"B"`), ("edits", "e"))
  io.save(path, io.read_text(path).replace(part, damage))
  expect load("r") fails Damaged { .. }
}

test "a record with an undo of a rename that wasn't saved is refused" {
  begin([])
  entry = entry_for("A")
  io.save("r/{file_name("A")}", json.encode(Entry { ..entry, undo: entry.rename }))
  expect load("r") fails Damaged { .. }
}

test "a record is refused if either attempt doesn't fit its page, or splits a character" {
  begin([])
  good = Attempt { ..entry_for("A").rename, fate: :saved }
  misfit = edits.Edit { at: 1, before: each("a", ""), after: "b" }
  bad = Attempt { ..good, base: Page { revision: 1, text: "é" }, plan: Plan { edits: [misfit] } }
  (rename, undo) = each((good, bad), (bad, good))
  io.save("r/{file_name("A")}", json.encode(Entry { page: "A", rename, undo }))
  expect load("r") fails Damaged { .. }
}

test "a record that has lost campaign.json isn't taken for a new one" {
  begin(["A"])
  io.remove("r/campaign.json")
  expect load("r") fails io.Error { reason: :missing, .. }
}

test "only one run at a time has the record" {
  _lock = lock("r")
  expect lock("r") fails io.Error { reason: :busy, .. }
}

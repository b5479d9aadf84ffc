// Lets a test look at the record in the folder r, change it, or write an earlier release's.
import codec
import json
import sha256
import server/scenarios { Peers, peer_address }
import ../fake_wiki { FakeWiki, Revision }
import ../record { Campaign }

with scenarios
with Peers = FakeWiki {}

// These names are worked out apart from the program's, since records that exist depend on them.
pub const campaign_file = "r/campaign.json"
pub fn page_file(page: Str) -> Text { "r/page-{codec.hex(sha256.sha256(page))}.json" }

pub fn has_record() -> Bool { scenarios.read_file(campaign_file) is not none }

pub fn campaign_id() -> Text {
  recorded = scenarios.read_file(campaign_file) else panic("there's a record")
  json.decode_saved<Campaign>(recorded).id
}

pub fn edit_record(file: Str, old_text: Str, new_text: Str) {
  recorded = scenarios.read_file(file) else panic("there's a record")
  expect recorded.contains(old_text)
  scenarios.write_file(file, recorded.replace(old_text, new_text))
}

// Renames each @ in the wiki's pages, and records that in the first release's format.
pub fn rename_as_first_release(from: Str, to: Str) {
  scenarios.write_file(
    campaign_file,
    json.object()
      .put("id", "1")
      .put("wiki_url", "{peer_address("wiki")}")
      .put("old_term", from)
      .put("new_term", to)
      .put("direction", "rename")
      .finish(),
  )

  for name in Peers.history.keys() {
    marked = Peers.text(name)
    if not marked.has('@') { continue }
    var base = "", made = List<Text>()
    for c in marked.chars {
      if c == '@' {
        made.push("\{\"at\":{base.size},\"before\":\"{from}\",\"after\":\"{to}\"\}")
      }

      base += if c == '@' { "{from}" } else { "{c}" }
    }

    Peers.history[name] = [Revision { text: base }, Revision { text: marked.replace("@", to) }]
    scenarios.write_file(page_file(name), """
      \{"page":"{name}","rename":\{"base":\{"revision":1,"text":{json.encode(base)}\},
      "plan":\{"edits":[{made.join(",")}],"left":[]\},"fate":"saved"\}\}
      """)
  }
}

// As `rename_as_first_release`, but the save of the page P never arrives.
pub fn leave_first_release_in_doubt(from: Str, to: Str) {
  rename_as_first_release(from, to)
  Peers.history["P"].truncate(1)
  edit_record(page_file("P"), `"saved"`, `"in_doubt"`)
}

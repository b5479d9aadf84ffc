# Reviews

## 2027-01-07, of 03ed06c
I ran the built program against a small wiki of my own. Below, `\n` is a line break, and each run has
`--apply` and renames Acme to Nimbus unless it says otherwise.

**Tried, with nothing wrong:** articles beside each kind of markup, bad values of `--article`, odd page names,
a WIKI_URL with a path, files reached through links, `--keep` from a pipe, a record cut short, and killing a
run during a save. About 35,000 random pages went through repeated renames and undos, with 12 pairs of terms,
exceptions, locked pages and colleagues' edits: none panicked, and every undo of an unedited page was exact.
23 awkward pages of up to 1.4 MB each took under 2 s, and a wiki of 8,000 pages took under a minute each way.

### Bugs, worst first
**1. A word that directly follows some emoji, or the Japanese ー, isn't found.** The emoji are those written
with U+FE0F, such as ⚠️ ✔️ ➡️ ⚙️ and 1️⃣. `🚀Acme` and `サービスAcme` are renamed as they should be.
Each run here exits with 0.

| Page | Run | Right answer | What it did |
|-|-|-|-|
| `⚠️formerly Acme, and formerly Acme` | `--keep` with `phrase formerly Acme` | No change (rule 9) | `⚠️formerly Nimbus, and formerly Acme` |
| `⚠️Acme Cloud` | Cloud to Acme Cloud | No change, as it's already the new term | `⚠️Acme Acme Cloud` |
| `## ⚙️Acme settings` | | `## ⚙️Nimbus settings`, as Acme is a whole word in a heading | Neither changed nor listed |
| `新しいサーバーAcmeを使う。` | | `新しいサーバーNimbusを使う。` | Neither changed nor listed |
| `⚠️An Acme key expires.` | `--article a` | `⚠️A Nimbus key expires.` | `⚠️An Nimbus key expires.` |

**2. A link that a colleague adds during a run is broken without a report.** G is `# Acme\n` and H is `hi\n`.
After the run has read H, and before it saves G, a colleague saves H as `see [[G#Acme]]\n`. That link leads to
a section, so by rule 6 it has to follow or be reported. G became `# Nimbus\n`, H stayed, no link was reported
and the exit code was 0. An undo does the same to a new `[[G#Nimbus]]`. On a large wiki, the time in which
this can happen is most of the run. A second run mends or reports the link, but nothing says to make one.

**3. A quotation is changed if its marks have backslashes,** as some Markdown exporters write them. The page is
`He said \"Acme is great\" today.\n`. It should stay and be listed: README.md and NOTES.md make text in "…" a
quotation, and give no exception for this. It became `He said \"Nimbus is great\" today.\n`, with exit 0.

**4. Part of a name with two underscores is replaced.** The page is
`Set ACME__HOST and acme__button, not acme_client.\n`. It should stay, since a term matches whole words, and
NOTES.md says that acme_client doesn't match. It became `Set NIMBUS__HOST and nimbus__button, not acme_client.\n`.

### For the owner to decide
These fit README.md and NOTES.md, but could hurt a user. I saw each one.
- **Undo can put a wrong article before a colleague's words.** With `--article a`, `Create an\nAcme account.`
  becomes `Create a\nNimbus account.`
  - If a colleague adds the line `password for your` between the two, undo gives
    `Create an\npassword for your\nAcme account.`, with exit 0 and no warning. NOTES.md's question leaves this out.
  - If they make the second line `free account.`, undo gives `Create an\nfree account.`, with exit 3. It
    says `Made 0 replacements in 1 page.`
- **The end of a longer word is taken for an article.** `Xi'an Acme office` becomes `Xi'a Nimbus office`.
  Renaming Zeta to Orbit with `--article an` gives `USB-An Orbit`, `Q&An Orbit` and `N/An Orbit`. README.md warns
  only of "plan A". `phrase plan A` doesn't protect that one, though its count of 0 gives exit 3.
- **Undo takes a colleague's new line for one that moved.** If they delete the renamed `- Nimbus`, and write
  `- Nimbus` in a new list under another heading, undo makes theirs `- Acme`, with exit 0.
- **Some addresses, code and quotations are renamed,** with exit 0: `docs/acme`, `localhost:8080/acme`,
  `acme-intro.mp4`, `C:\acme`, `**/srv/acme**`, `<kbd>acme login</kbd>` and `‘Acme is great’`. So is the end of
  `"We tried it.\n\nWe chose Acme in 2019"`, and a code block after a list item whose own fence isn't closed.
- **Some links break without a report:** `[x](#acme)` to a heading that's underlined with `====`, and
  `[[#Acme setup]]` or `[y](#acme-setup)` to `## Acme setup ##`. The headings are renamed, and the exit code is 0.
- **Some mentions are neither changed nor listed:** `O’Reilly` if the term was typed as `O'Reilly`, and
  `Acme&nbsp;Cloud` or `[Acme](/x) Cloud` if it's Acme Cloud.
- **Undo doesn't notice that a page's file is missing from the record.** It leaves that page renamed, with exit 0.

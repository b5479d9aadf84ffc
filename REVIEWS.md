# Reviews

## 2027-01-07, of 03ed06c
I ran the built program against a small wiki of my own. Below, `\n` is a line break, and each run has
`--apply` and renames Acme to Nimbus unless it says otherwise.

**Tried, with nothing wrong:** articles beside each kind of markup, bad values of `--article`, odd page names,
a WIKI_URL with a path, files reached through links, `--keep` from a pipe, a record cut short, and killing a
run during a save. About 35,000 random pages went through repeated renames and undos, with 12 pairs of terms,
exceptions, locked pages and colleagues' edits: none panicked, and every undo of an unedited page was exact.
23 awkward pages of up to 1.4 MB each took under 2 s, and a wiki of 8,000 pages took under a minute each way.

### Bugs, worst first
**1. A word that directly follows some emoji, or the Japanese ー, isn't found.** The emoji are those written
with U+FE0F, such as ⚠️ ✔️ ➡️ ⚙️ and 1️⃣. `🚀Acme` and `サービスAcme` are renamed as they should be.
Each run here exits with 0.

| Page | Run | Right answer | What it did |
|-|-|-|-|
| `⚠️formerly Acme, and formerly Acme` | `--keep` with `phrase formerly Acme` | No change (rule 9) | `⚠️formerly Nimbus, and formerly Acme` |
| `⚠️Acme Cloud` | Cloud to Acme Cloud | No change, as it's already the new term | `⚠️Acme Acme Cloud` |
| `## ⚙️Acme settings` | | `## ⚙️Nimbus settings`, as Acme is a whole word in a heading | Neither changed nor listed |
| `新しいサーバーAcmeを使う。` | | `新しいサーバーNimbusを使う。` | Neither changed nor listed |
| `⚠️An Acme key expires.` | `--article a` | `⚠️A Nimbus key expires.` | `⚠️An Nimbus key expires.` |

**2. A link that a colleague adds during a run is broken without a report.** G is `# Acme\n` and H is `hi\n`.
After the run has read H, and before it saves G, a colleague saves H as `see [[G#Acme]]\n`. That link leads to
a section, so by rule 6 it has to follow or be reported. G became `# Nimbus\n`, H stayed, no link was reported
and the exit code was 0. An undo does the same to a new `[[G#Nimbus]]`. On a large wiki, the time in which
this can happen is most of the run. A second run mends or reports the link, but nothing says to make one.

**3. A quotation is changed if its marks have backslashes,** as some Markdown exporters write them. The page is
`He said \"Acme is great\" today.\n`. It should stay and be listed: README.md and NOTES.md make text in "…" a
quotation, and give no exception for this. It became `He said \"Nimbus is great\" today.\n`, with exit 0.

**4. Part of a name with two underscores is replaced.** The page is
`Set ACME__HOST and acme__button, not acme_client.\n`. It should stay, since a term matches whole words, and
NOTES.md says that acme_client doesn't match. It became `Set NIMBUS__HOST and nimbus__button, not acme_client.\n`.

### For the owner to decide
These fit README.md and NOTES.md, but could hurt a user. I saw each one.
- **Undo can put a wrong article before a colleague's words.** With `--article a`, `Create an\nAcme account.`
  becomes `Create a\nNimbus account.`
  - If a colleague adds the line `password for your` between the two, undo gives
    `Create an\npassword for your\nAcme account.`, with exit 0 and no warning. NOTES.md's question leaves this out.
  - If they make the second line `free account.`, undo gives `Create an\nfree account.`, with exit 3. It
    says `Made 0 replacements in 1 page.`
- **The end of a longer word is taken for an article.** `Xi'an Acme office` becomes `Xi'a Nimbus office`.
  Renaming Zeta to Orbit with `--article an` gives `USB-An Orbit`, `Q&An Orbit` and `N/An Orbit`. README.md warns
  only of "plan A". `phrase plan A` doesn't protect that one, though its count of 0 gives exit 3.
- **Undo takes a colleague's new line for one that moved.** If they delete the renamed `- Nimbus`, and write
  `- Nimbus` in a new list under another heading, undo makes theirs `- Acme`, with exit 0.
- **Some addresses, code and quotations are renamed,** with exit 0: `docs/acme`, `localhost:8080/acme`,
  `acme-intro.mp4`, `C:\acme`, `**/srv/acme**`, `<kbd>acme login</kbd>` and `‘Acme is great’`. So is the end of
  `"We tried it.\n\nWe chose Acme in 2019"`, and a code block after a list item whose own fence isn't closed.
- **Some links break without a report:** `[x](#acme)` to a heading that's underlined with `====`, and
  `[[#Acme setup]]` or `[y](#acme-setup)` to `## Acme setup ##`. The headings are renamed, and the exit code is 0.
- **Some mentions are neither changed nor listed:** `O’Reilly` if the term was typed as `O'Reilly`, and
  `Acme&nbsp;Cloud` or `[Acme](/x) Cloud` if it's Acme Cloud.
- **Undo doesn't notice that a page's file is missing from the record.** It leaves that page renamed, with exit 0.

## 2027-01-07, second review, of 50b54a8
The code is the same as above, so those bugs still stand. I looked where that review didn't: at a wiki that
misbehaves, at pages that are moved or deleted, at runs that overlap, and at terms in other scripts. Runs are
written as above.

**Tried, with nothing wrong:** ten kinds of failure or redirect in reply to a save, errors after a save that
arrived, a list of pages in several parts, rate limits with Retry-After, two runs at once, campaigns undone out
of order, one record inside another, and a record that can't be written. I ran about 16,000 random histories of
three linked pages. Some had locks, exceptions and edits between runs: there, a preview matched its run if
nothing was locked, and each link kept its section or was reported. The rest had conflicts, lost replies and late
saves, and undo gave back each page with just the colleagues' edits. 13 large wikis, with pages of up to 5.5 MB,
took at most 5 s a run, even for a second rename or undo after edits.

### Bugs, worst first
**5. A Korean or Japanese term is replaced inside longer words.** NOTES.md says that a term matches whole words,
and names no exception. Korean has spaces between its words. Both runs exit with 0, and the word for "online" is
spoiled.

| Page | Run | Right answer | What it did |
|-|-|-|-|
| `온라인 회의는 라인 앱에서` | 라인 to 님버스 | `온라인 회의는 님버스 앱에서` | `온님버스 회의는 님버스 앱에서` |
| `オンラインでラインを使う` | ライン to ニンバス | `オンラインでニンバスを使う` | `オンニンバスでニンバスを使う` |

**6. A mistyped exception is never reported if the first run is cut off.** A and Changelog are each `Acme\n`, and
`--keep` has `page Chnagelog`. The first run is killed while it saves A, or stops early because the wiki answers
503. It prints no `Kept` line. The same command is run again, as README.md says. One of the two should print
`Kept 0 mentions: page Chnagelog` and exit with 3, since that's the only warning of the typo. The second run
renamed Changelog, printed no `Kept` line and exited with 0. A preview between the two gave no warning either.

**7. A rate limit without Retry-After can stop a campaign for good.** There are 150 pages, each `Acme\n`. The
wiki allows 100 calls in 10 s, and answers a plain 429 to the rest. Exit 1 means "Run it again", so repeated runs
should get somewhere. I ran it three times, each with a fresh allowance. Each stopped after a second at the 100th
page that it read, with exit 1, and had saved nothing. With Retry-After, the same wiki was done in 30 s.

**8. A link's page name is changed if its heading has square brackets.** Acme Guide is `# Setup [beta] notes\n`,
and H is `[[Acme Guide#Setup [beta] notes]]\n`. H should stay, since a page name is an address (rule 8), and
nothing says that a linked heading can't have brackets. It became `[[Nimbus Guide#Setup [beta] notes]]\n`, which
leads to no page. No link was reported, and the exit code was 0.

**9. Some e-mail addresses are changed.** The page is `Write to acme-r&d@example.com or acme@例え.jp.` It should
stay and be listed (rule 8): both are valid, and neither is among the misses that README.md gives. It became
`Write to nimbus-r&d@example.com or nimbus@例え.jp.`, with exit 0.

**10. A term with ß also replaces another word that has ss.** Buße is renamed to Strafe in
`Die Buße und die Busse`. Only the first should change, as Busse ("buses") isn't Buße ("penance") in another case.
It became `Die Strafe und die Strafe`, with exit 0. Maße does the same to Masse.

### For the owner to decide
These fit README.md and NOTES.md, or depend on the wiki, but could hurt a user. I saw each one.
- **A page that's deleted and made again during a run can be overwritten,** if the wiki then numbers its
  revisions afresh. The run reads P as `Acme\n`, at revision 1. While it's saving another page, a colleague
  deletes P and makes a new one, `A new page\n`, at revision 1. The run saves `Nimbus\n` over that, with exit 0.
  Undo gives `Acme\n`, and the record doesn't have their text. README.md doesn't ask the wiki never to reuse a number.
- **A repeated rename changes what colleagues have written since,** on any page that it hasn't saved. After a
  finished rename, someone adds `Nimbus was called Acme.` to such a page. The same command makes it
  `Nimbus was called Nimbus.`, with exit 0. README.md's "A mention that was added since needs a new campaign"
  is only about saved pages, which is easy to miss.
- **A page that's moved is taken for a new one.** If it's moved during a run, it keeps the old term, with no word
  and exit 0. So does a listed page that answers 404. If it's moved between runs, `page Legal` no longer keeps it,
  and renaming Acme Cloud to Acme takes `Acme Cloud Cloud` to `Acme` in two runs with one record.
- **Moving the record's folder during a run splits the record,** if an empty one takes its place. The run exits
  with 0. Undo refuses the new folder, and from the old one restores only the earlier pages, with exit 0.
- **A term that's also markup, or ends in a number, spoils text,** with exit 0. Amp to Volt gives `Q&volt;A`, X to
  Chirp makes the ticked box `- [chirp]`, and Acme 2 to Acme 3 gives `Acme 3,000 users`.
- **A line that's indented by four columns is code even in the middle of a paragraph or of HTML.** So a `<pre>` on
  it starts nothing, and the command in `<tr>\n    <td><pre>\nacme install\n</pre></td>` is renamed. And
  `Sold by Acme\n    Corp` is renamed despite `phrase Acme Corp`.
- **`section *#History` misses some History sections:** `## History ##`, `## **History**`, and one that's
  underlined with `----`. They're renamed, with exit 0 if the exception covers a mention elsewhere. A list item
  such as `- # of users: 3` is taken for a heading, and ends a kept section.
- **More links break without being reported as broken,** with exit 0. `[[G#Acme\|setup]]` in a table, and
  `[[C# Guide#Acme]]`, stay while their headings change, and are only listed as left. A link that's wrapped, as
  `[[Acme\nGuide]]`, has its page name changed.
- **Some capitals are lost.** With the terms typed in lower case, `Master/Slave` becomes `Primary/replica`, and
  `Acme SDK` becomes `Nimbus Sdk`.

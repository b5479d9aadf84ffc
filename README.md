# wiki-rename
When a product is renamed, hundreds of wiki pages may need the new word. This command replaces a term across
a live wiki. It changes prose, headings and the links to those headings, and keeps their capitalization.
Code, quotations and addresses stay as they are. If a colleague saves a page first, the edit is worked out
again from their text.

One rename, with all its runs and its undo, is called a *campaign*. It keeps a *record* in a folder that you
name, from which it can be finished or undone later. Each place where a page has the old term is a *mention*.

## Try it
Run these commands from the project's folder. They build the program, and start a demo wiki of two pages,
which needs Python 3 and stops by itself after ten minutes.

    stet build
    python3 demo/wiki.py demo/pages 8765 & sleep 1
    export WIKI_URL=http://127.0.0.1:8765

### Rename
Without `--apply`, a run is only a preview, and changes nothing.

    tmp/main rename Acme Nimbus --record tmp/nimbus

Under each page's name, it shows every line that would change, and every line where a mention would be left.

    Guide
      1 - # Installing Acme
      1 + # Installing Nimbus
      3 - Run `acme install`, and ACME does the rest.
      3 + Run `acme install`, and NIMBUS does the rest.
      3 left (code): Run `acme install`, and ACME does the rest.
    Home
      1 - Welcome to Acme! Start with [[Guide#Installing Acme]].
      1 + Welcome to Nimbus! Start with [[Guide#Installing Nimbus]].
      3 left (quotation): > Acme changed my life.
    Would make 4 replacements in 2 pages. Add --apply to save.

If that looks right, save it. This prints the same lines, and ends with `Made 4 replacements in 2 pages.`

    tmp/main rename Acme Nimbus --record tmp/nimbus --apply

### Undo
An undo needs only the record. It too is a preview unless you add `--apply`.

    tmp/main undo --record tmp/nimbus --apply

It prints each line that it puts back.

    Guide
      1 - # Installing Nimbus
      1 + # Installing Acme
      3 - Run `acme install`, and NIMBUS does the rest.
      3 + Run `acme install`, and ACME does the rest.
    Home
      1 - Welcome to Nimbus! Start with [[Guide#Installing Nimbus]].
      1 + Welcome to Acme! Start with [[Guide#Installing Acme]].
    Made 4 replacements in 2 pages.

If someone has changed any part of a line since the rename, undo leaves all of that line, and lists it as
skipped. Once an undo has been applied, even in part, its record can't be used to rename again. So to repeat
this example, choose another folder.

## Using it on your wiki
    tmp/main rename OLD NEW --record FOLDER [--keep FILE] [--article a|an] [--apply]
    tmp/main undo --record FOLDER [--apply]

Set WIKI_URL to the wiki's address. If WIKI_TOKEN is set, it's sent as a bearer token. The wiki has to offer
[this API](#the-wikis-api). Give each campaign its own record folder. `--record`, `--keep` and `--article` may
each be given only once. Read the [limits](#limits) and the preview before you save.

| Exit code | Meaning |
|-|-|
| 0 | The run is done. |
| 1 | The run is unfinished, because of trouble with the wiki or the disk. Run the same command again. |
| 2 | Nothing was tried. A term, option, setting, record or file of exceptions is bad, or another run has the record. |
| 3 | The run is done, but its report needs reading. A heading needs a name, a line was skipped, a page was refused, a link is broken or an exception covers nothing. |

### Running it again
If a run is cut off, you can run the same command again, or undo it. A later run also goes back to the pages
that the campaign has saved, and saves one again if there's more to do.
- **A rename** goes back only for links. It changes each one that it left, once the campaign has renamed that
  link's heading. If somebody has rewritten the link's line, the link is reported as broken. A mention that
  was added to such a page since needs a new campaign.
- **An undo** tries again each replacement that it skipped, as when a page was locked, or a later campaign
  had changed the line and has now been undone. What it has taken back is never touched again.

The campaign's own saves don't count as rewriting a line, and undo takes back all of them.

### Headings that would get the same name
A heading is left whole if another heading on its page has its new name, or would get it, in any case and
spacing. It's listed as `left (another heading has that name)`, the links to it stay too, and somebody has to
choose a name. Headings that already share a name are renamed together. Likewise, undo skips a heading whose
old name a colleague has since given to another, and the links to it.

### Keeping the old name in some places
Give the rename `--keep FILE`, with one *exception* on each line of the file:

    # The company keeps its name, and the past stays as it was.
    phrase Acme Corp
    phrase formerly Acme
    page Legal/*
    section *#History

White space around a line is ignored, as are blank lines and those that start with `#`.
- **`phrase TEXT`** keeps each mention that overlaps the phrase, and lists its line as `left (kept)`. It's
  found as a term is: whole words in any case, even if wrapped or split by emphasis, within one block. It
  may have any characters, as in `#acme-support`.
- **`page NAME`** keeps every mention on the page. The name is exact, but a final `*` stands for any
  ending, or none.
- **`section NAME#HEADING`** keeps each heading of that name, in any case and spacing, and all that follows
  up to the next heading with as many `#` marks or fewer. NAME is as for `page`, and ends at the first `#`.

The heading in a `[[Page#Heading]]` link does just as the heading that it leads to does. So it follows even
in a kept page or section, and stays as far as its heading stays. Nothing in a kept page or section is
listed as left, but changed lines and broken links are shown. A heading may be partly kept, and its new
name is then what it really becomes. Of headings that share a name, one may be kept and another renamed.

Each rename of a campaign, or preview of one, prints a line for each exception just before the totals, until a
run with `--apply` has done so:

    Kept 12 mentions: phrase Acme Corp

That counts pages that are already saved, and leaves out mentions in code, quotations, addresses and links'
headings. A count of 0 is probably a typo, so the run goes ahead but exits with 3. Preview first, since the
record then holds the exceptions for good. A later rename uses them without `--keep`, and refuses any others.
An undo takes no `--keep`.

### "A" and "an"
Spelling can't tell "an SDK" from "a Unity", so say which article the new name takes, with `--article a` or
`--article an`:

    tmp/main rename Acme Nimbus --article a --record tmp/fitted

Where a mention is replaced and has the other article just before it, that's changed too, so "create an Acme
account" becomes "create a Nimbus account". The two count as one replacement.
- **An article** is the whole word "a" or "an", in any case, unless it's part of either term or an address.
  Nor is it one directly after `-`, `/` or `&`, or after an apostrophe (' or ’) that directly follows a letter
  or digit, as in USB-A, N/A, Q&A and Ka'a. The mention is still replaced.
- **Just before** means in the same block, with only white space, emphasis marks and the start of a link up to
  its label between them, as in `an **Acme**`, `an [Acme key](/keys)` or `an [[Keys|Acme key]]`. All of that
  stays, including a line break.
- **Capitals** carry over: `a` and `an` swap, and `An` and `AN` become `A`. `A` becomes `AN` if the mention is
  in capitals and the old term wasn't typed that way, and otherwise `An`.

The record holds the choice. A later rename uses it without `--article`, or may be given the same one again.
It refuses the other, and refuses both if the campaign began without one. An undo takes no `--article`, and
puts the articles back. It goes line by line, so if an article and its mention are on two lines and someone
has rewritten one of them, it skips that one and restores the other. It also restores an article after someone
has put a line between it and its mention.

## Limits
**While others are editing**
- A link that's added during a run can break unreported, until the run is repeated.
- A repeated rename changes mentions that were added since to pages that it hadn't saved.
- A page that's moved is taken for a new one.
- A record's folder mustn't be moved during a run, and none of its files may be removed.
- Only the wiki can guard the moment of saving, from a page's last read until its save arrives. That takes
  longer if the save is held up, its reply is lost or a rate limit allows only one call at a time. If the page
  is deleted and made again in that time, and gets the same revision number, it's overwritten, and undo can't
  bring it back. A wiki that never uses a page's numbers twice has no such gap.
- If the wiki won't let undo cancel an unconfirmed save, as on a locked page, undo doesn't report that and can
  exit with 0, unless the page has an earlier save to take back. The rename could still arrive once the page is
  unlocked. Running undo again then takes it back.

**Text that may be renamed by mistake**
- Parts of `ACME__HOST`, of `acme-r&d@example.com` and of longer Korean and Japanese words are replaced, and
  ß matches ss.
- `#acme-support`, `@acme-oncall` and `--acme` are renamed unless a `phrase` keeps them.
- Some addresses are taken for prose: `docs/acme`, `localhost:8080/acme`, `10.0.0.1/acme`,
  `example.com?q=acme`, `acme-intro.mp4`, `C:\acme`, `acme-müller.de`, `**/srv/acme**` and the end of
  `https://x.io/?a[]=acme`.
- Markup that isn't [listed below](#the-markup) is prose, including `<kbd>`, `<q>` and text in ‘…’ or 「…」.
- Code can be renamed after a fence that's out of line with its list item. Strict Markdown ends a fence with
  its item, and counts its indent from the item's text, but this program does neither.
- The letter in "plan A Acme" is taken for an article, so `--article an` makes it "plan An Nimbus". An
  exception only protects such a letter by keeping the mention after it.

**Text that may be left by mistake**
- `Node.js/Acme` and `Acme-based.It` are taken for addresses, so they're left and listed. A product that's
  called Acme.io can be renamed, except in `Acme.io/…`.

**Headings and links**
- Headings that are underlined or end in `#` marks aren't understood.
- Nor are links that have brackets in their heading, `\|`, a `#` in the page's name or a line break. The
  page's name in such a link may be changed.
- Of links such as `[label](target)`, only those to a plain `#anchor` on the same page are checked. That
  leaves out `(Guide#installing-acme)`, a URL, and an anchor with capitals, `%` escapes or a title.

## What's proved, and what's only tested
What's *proved* holds for every input, and `stet prove` checks that. What's *tested* has only been tried on
many cases. In short, it's proved that a rename edits only prose, that no two of its edits overlap, that
undo only changes lines that still read as the campaign left them, that edits are recorded before they're
sent, and that a preview saves nothing. Reading the markup, finding the term, choosing capitals, keeping
links whole and recovering from trouble are only tested.

A *plan* is the edits that a run would make to one page, and the lines that it would list as left or skipped.
Three cautions apply to all the proofs:
- They take the parser's word for what's prose, code, a quotation, an address, a heading or a link. The
  parser is only tested.
- The rules for renaming and undoing are proved of the code that makes a plan. It's only tested that a run
  uses that code on every page, with the terms, exceptions and article that you gave.
- They're about the calls that return, so none rules out a panic.

**Renaming a page.** It's proved that:
- Edits are made only in prose, and never touch code, a quotation or an address.
- Each edit replaces just the old term, or just the other article. Without `--article`, no article changes.
- An article that's paired with a mention changes if that mention is replaced, and never otherwise. The mention
  comes after it, in the same block.
- No character is replaced twice, and no edit is inside a mention of the new term that was found in prose.
- Each mention that's found is replaced, or its line is listed. That leaves out one that overlaps an earlier
  one, is part of the new term, would stay the same, or is in a kept page or section.
- A mention in plain prose, not split by emphasis or in a link's heading, is only left for one of three
  reasons: an exception keeps it, its heading's new name is taken, or it might be replaced a second time.
- Outside a link's heading, no mention is replaced in a phrase, a page or a section that was found to be kept.
  A `page` exception is found to cover all of its page. No line of a kept page or section is listed as left.
- The check of headings picks out just those whose new name another has, or would get. Leaving those is
  enough to keep different names different.

These things are only tested:
- Finding the terms and the articles: that each is a whole word in any case, and that none is missed.
- What an edit writes: that it's the new term or article, with the right capitals.
- Which article is just before a mention, and so is paired with it.
- Reading the exceptions, and finding their phrases and sections.
- Working out the headings' old and new names for that check, and that a plan leaves just the headings that it
  picks out.
- That a link does as its heading does.
- That a campaign with another record doesn't replace a passage again if the new term contains the old, and
  that no more is left on that account than has to be.

**Undoing a page.** A replacement *stands* until it's taken back. Here and in going back to a page, an article
is a replacement of its own. It's proved that:
- Edits keep every character that they don't replace, and reversing them gives back the original exactly.
- Undo only takes back a replacement that stands, in a line that reads just as the campaign left it. It
  leaves one that was in prose then, and is in code or a quotation now.
- Each replacement that stands is taken back, or else its line is listed as skipped, with its text.
- Every line is found again if the page reads as the campaign left it. If it has saved the page just once,
  so is any line that isn't blank, and has one copy then and one now. No two lines are found in the same place.
- On a line that's found, a replacement is only skipped in code, a quotation, a heading or a link to one.

Choosing among identical lines is only tested, and so is which headings and links are skipped. So it's also
only tested that none of those is skipped if nobody has edited.

**Going back to a page.** No replacement is made twice, or taken back twice, as long as each line is found
in its right place. It's proved that:
- Once a page has been saved, any more edits are planned from all the saves that the record has for it.
- A later rename makes only edits that a first one would, and only in links. Each is on a line that reads
  just as the campaign left it, and touches no earlier replacement.
- Each of a rename's edits adds a replacement to those that stand. An undo's save strikes off just the
  ones that it took back.

These things are only tested:
- Finding lines when both the campaign and others have edited since its first save, and working out where a
  later rename's replacement was in the original page.
- That every link that can now follow its heading does, and that its article changes only with its mention.
- That a page whose last undo skipped nothing needs no more.

**Saving.** A save is *in doubt* until the wiki's reply or the page's history shows whether it arrived. It's
proved that:
- The wiki is sent just two kinds of save. One is the page that a plan was made for, with that revision number
  and just the recorded edits. The other cancels a save that's in doubt, by saving the page unchanged.
- Neither is sent unless the page's text and revision, when last read, were the ones that it was made for.
- Before edits are sent, they've been written to the record, and so has campaign.json.
- While a save of a page is in doubt, no other edits are sent for that page.
- The record never drops a save that it holds to be in doubt, or to have arrived.
- Without `--apply`, the program never calls the functions that save a page or write the record.

These things are only tested:
- That a save which arrived is never written off as lost while its page exists, which would hide it from undo.
- Loading and locking the record, reading the wiki's replies, waiting out a rate limit, and redoing an edit
  after a conflict.
- That a page's last read is a fresh one, after any pause for a rate limit. From then on, only the wiki's 409
  keeps a colleague's save from being overwritten.

**The report.** It's proved that a page's report has a row for each line that its plan lists, and that the
exit code worked out from it isn't 0 after a skip. The rest is only tested: that every page is reported, that
each changed line is shown, the rows' wording, finding broken links, the counts, and that no campaign finishes
without its `Kept` lines.

**Some things are checked as it runs.** Edits are checked against their text whenever they're made, or read from
a record. It's also checked that no two of a page's replacements overlap, over all its renames.
For an article, the proof that no character is replaced twice rests on such a check.

**The tests** compare the program with plain models on generated input. The models say where the term is, what
exceptions keep and count, which articles change, and whether a link or an anchor keeps its section or is
reported, even if pages are locked or hidden. Others check that repeated runs end as an untroubled one would,
and check each revision in a history of renames, undos, late saves and colleagues' edits.

Rename and undo each run against a fake wiki with lost and late calls, kills, power cuts, a failing disk,
rate limits and pages that are made again. That wiki fails any test that saves over text which the program
hasn't read. test/large.py runs the built program on 500 pages and some very large ones, while a colleague
edits. test/exceptions.sh does so with 600 exceptions, and test/articles.sh with `--article`.

## The wiki's API
All bodies are JSON.

| Call | Reply |
|-|-|
| `GET /pages`, then `GET /pages?from=NEXT` | `{"pages": [names], "next": "…"}`, with no `next` at the end |
| `GET /page?name=N` | `{"revision": 7, "text": "…"}`, or 404 |
| `GET /page?name=N&revision=7` | `{"comment": "…"}`, as that revision was saved, or 404 |
| `PUT /page?name=N` with `{"base_revision": 7, "text": "…", "comment": "…"}` | `{"revision": 8}`, or 409 if the page isn't at revision 7 |

Every accepted save adds one to the page's revision, even if its text is the same.

A page that's deleted and made again may get a revision number that it had before. So a run reads each page
again just before it saves it, and any change is a conflict, whatever the number.

If a rename's save was never confirmed, undo first cancels it by saving the page unchanged, so that it can't
arrive later. That adds a revision to the page's history.

A call that gets 429 is tried again for about two minutes, with pauses of up to 5 seconds, or as long as
Retry-After asks. If the limit hasn't lifted by then, the page is left unfinished. The run stops, with exit 1,
if that happens to two pages in a row or to the list of pages.

## The markup
The markup is a small part of Markdown, with wiki links. A term is found in it as whole words, in any case.
- **Prose,** which is renamed, is paragraphs, list items, `|` table rows, `#` headings, the labels of links,
  and the heading in `[[Page#Heading]]`, `[[#Heading]]` or `[[Page#Heading|label]]` if that heading changes.
- **Code** is blocks fenced by backticks or tildes, lines indented by four columns, `` `spans` ``,
  and everything from `<code>` or `<pre>` through its closing tag.
- **Quotations** are `>` blocks, up to the next blank line or block, everything from `<blockquote>` through
  its closing tag, and text in "…", “…”, „…“ or «…». A quotation mark counts the same with a backslash
  before it. If a block has a closing mark or backtick that nothing in it opened, all of it is left, and so
  are the blocks back to the opening one. A mark after a digit or a space isn't seen as such a closing mark.
- **Addresses** are page names, URLs, e-mail addresses and the target in `[label](target)`.

A mention in code, a quotation or an address is left and listed. A fence ends at the next matching fence that's
at most three columns further in.

The three HTML tags may be in any case, have attributes and reach across blank lines, and tags of the same
name nest. One that's never closed runs to the end of the page, and one that's itself in code or a
quotation starts nothing, unless that began with a quotation mark or a backtick in an earlier block.

A link `[label](#anchor)` leads to the first heading on its page that has that anchor. A heading's anchor
is its name in lower case, keeping only letters, digits, spaces, hyphens and underscores, with each space
then made a hyphen. The target is an address, so it never follows its heading. If a rename or an undo
parts such a link from its section, and the link isn't in code, the run or its preview prints
`Broken link: (#installing-acme) in Guide, line 1`, and somebody has to mend it.

People seldom type the https://, so outside code and quotations these are addresses too:
- **A dotted name** that has a hyphen in it, or is directly followed by a slash, or by a colon, digits
  and a slash: `acme-docs.example.com`, `git.example.com/acme`, `example.com:8080/acme`. A dotted name
  is two or more parts of ASCII letters, digits and hyphens, joined by single dots, whose last part is
  two or more letters. Without a slash, the address is just the name.
- **A path** starts with `/`, `./`, `../` or `~/`, with no white space after that, at the start of a line or
  after white space, `(` or `|`.

From a slash, either one runs on as a URL does: up to white space, one of ``< > " ` [ ] |``, or
punctuation or a symbol that isn't ASCII, other than an emoji. The heading in a link is read just as the
heading itself is.

## Changing the program
`stet test` runs the tests, and `stet prove` checks the proofs. `.ci/run` does both in full. NOTES.md has the
rules that must always hold, and the finer ones that this page leaves out. The code is in src/.

| To change | Start at |
|-|-|
| The command line | main.stet |
| The order of a run, its retries and its saves in doubt | campaign.stet, which lists its parts |
| What a rename does to a page | rename.stet, which lists its parts, and terms, capitals, articles and exceptions |
| What an undo does to a page | undo.stet, trails.stet and tracking.stet |
| How a page is read | markup.stet and its parts |
| Where links lead, and which are broken | headings.stet, links.stet and anchors.stet |
| The wiki's API | wiki.stet, the only module that knows it, and rate_limits.stet |
| The record, and how a save is written to it | record.stet and saving.stet |
| What's printed | report.stet |

A module's own tests are beside it. The tests in src/end_to_end/ run the whole program against a fake wiki,
with a file for each subject. Their helpers are in harness.tests, mishaps.tests and record_files.tests.

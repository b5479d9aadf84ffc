# Notes

## Rules that must always hold
1. Code, quotations and all text outside a replacement stay the same, character for character.
2. A colleague's save is never overwritten: no run saves over text that it hasn't read, unless that was
   written as the run was saving that page.
3. No passage is replaced twice, or taken back twice, even if the new term contains the old, and however
   often a run is repeated.
4. Every change to the wiki can be undone from the record, whenever the run was cut off. If nobody
   has edited since, undo gives back exactly the pages that were there, once the wiki accepts its saves.
5. Undo leaves any passage that someone has since rewritten, and says so.
6. After a rename or an undo, a link that led to a section still leads to that same section, or is
   reported as broken.
7. A preview changes nothing.
8. A rename never changes an address, as README.md defines one.
9. No run of a campaign changes a mention that its exceptions keep, however it's cut off or repeated.
10. Exceptions hold back nothing else, except through the rules for headings and links, and rule 3.
11. A rename never changes an article unless it replaces the mention after it.
12. Without `--article`, a campaign changes no article, and reports and counts as if there were no such option.
13. No campaign finishes without having reported each exception that covers nothing.

## Other rules
- The wiki's API and markup are the ones in README.md. src/wiki.stet is the only module that knows the API.
- Text in quotation marks is a quotation, as a `>` block is. Each mention that's left is listed.
- A passage is a line. If someone has changed any part of a line, undo leaves all of that line.
- If several headings have a link's name, it leads to the first of them.
- Rule 3 reaches across records only if the new term contains the old. Renaming Acme Cloud to Acme turns
  "Acme Cloud Cloud" into "Acme Cloud", which a campaign with another record would replace.
- A term matches whole words in any case, so "Acme's" and "Acme-based" match, but "Acmes",
  "acme_client" and "acme.conf" don't. The last three aren't listed as left.
- An emoji on either side ends a word, even ℹ️ or 1️⃣, and so does any Japanese letter, such as ー. An accent
  belongs to its letter.
- An address runs on through an emoji, so the mention in `https://x.io/⚠️Acme` is left and listed.
- A mention that's only partly in an address is left and listed, as Acme Cloud is in "Acme cloud-docs.io".
- The name in an e-mail address may have apostrophes, and letters of any script that has capitals.
- A dotted name ends at its last part that's two or more letters, so acme-1.2.tar.bz2 is left.
- A mention that's already part of the new term stays: renaming Acme to Acme Cloud leaves "Acme Cloud".
- If the new term contains the old, a mention is left and listed where the new term couldn't be found
  again, since another campaign would replace it twice: renaming C++ to C++ Pro leaves "C++17".
  So is one that lies across an end of the new term. If leaving one means leaving another, ten times
  over, every mention on that page is left and listed.
- Lower case, capitals, title case and sentence case carry over. A mention that's spelled just as the
  old term was typed gets the new term as typed, if both have a capital or they differ only in case.
- A term that's wrapped over two lines is replaced, which joins them. One that's split by emphasis,
  as in `**Acme** Cloud`, is left and listed.
- A term can't have markup or quotation marks in it, or start with any of `# > ~ + -`.
- In a list, code is indented four columns past its item's text, and may start on the bullet's line.
  A horizontal rule such as `* * *` isn't a list item.
- Single quotation marks don't make a quotation, and nor does a `"` after a digit. Inline code or a
  quotation that isn't closed runs to the end of its paragraph.
- A backtick or a quotation mark at the back of a word, with nothing open for it to close, leaves its
  whole block. It also leaves every block back to the section's latest one with a mark that isn't closed,
  or only by what may be an inch mark.
- Inside "…", a `"` at the front of a word opens another quotation, and doesn't close the first.
- Inside `<code>`, `<pre>` or `<blockquote>`, only tags of that name count as markup, even between backticks.
  The text after the closing tag goes on as a paragraph.
- A tag opens even inside a quotation or backticks that began in an earlier block. If it's never closed,
  the rest of the page is left and listed.
- `<code/>` and `\<code>` are opening tags too. A tag in a page's name or a link's `(target)` is part of
  that address.
- Pages keep their names. A link names its page exactly, and its heading in any case and spacing.
- A heading that's left because another has its new name is listed again by each later run of the
  campaign, which also exits with 3.
- A parted `[label](#anchor)` is reported again by each later run, until its target or its heading is mended.
  An undo reports one even if that only leaves it as it was before the rename.
- A link that a run leads to another section is reported as broken, though a heading has its name.
- A link that an earlier run parted from its section goes back to it once its line can be changed, even if
  it has since led to a colleague's heading of the same name. That isn't reported again.
- If a heading is given the old name after its page was saved, a later run of the campaign can't tell
  which section a link of that name means. On a page that it hasn't saved yet, it leaves the link and
  reports it as broken.
- A page waits for the next run if it links to an affected heading in a page that's unfinished.
- A page that can't be read is taken to be as the record last saw it. If the record doesn't have it,
  its links aren't checked.
- A page whose text has half a surrogate pair, as from a cut emoji, is reported as refused.
- A page that others save first 20 times in a row is left for the next run.
- On a page that it has saved, a rename only goes back for links, and not for a heading that it left.
- A page that's saved again counts among this run's pages, and not the earlier run's. That save's comment
  has its number, as in "part 2".
- A save that was refused or never confirmed is sent again just as it was. If that leaves something that
  can now be done, the same run saves the page once more, and prints both changes under one name.
- Undo restores a line that has only moved. It skips one that has become code or a quotation, one
  that can't be told from an identical line, and a link whose heading keeps the new name,
  even if another heading has the old one.
- If joining a wrapped term made a link of text that wasn't one, undo takes it apart again, and doesn't
  report it as broken.
- Undoing a record from the first release takes apart the headings that it merged, and sends each
  link back to the section that it had before the rename.
- A skipped line that no longer exists is reported as the campaign left it, and numbered as if nobody else
  had edited since its first save. A later undo lists each skipped line with the reason that holds then.
- If a rename's save was never confirmed, undo first saves that page unchanged, so that the rename
  can't arrive later. That adds a revision to its history. If the wiki refuses, the rename is taken to
  have been refused too, and that isn't reported, unless an earlier save of the page is still to be undone.
- A rename cancels an unconfirmed save in the same way, and plans it afresh, if an earlier release planned
  it and it would change code, a quotation or an address, or anything outside a link's heading that's now left.
- A rename or an undo also cancels one if the page has been made again, and has the revision that the save
  was meant for. If it has a lower one, the save is written off, and the page is planned afresh.
- A page that has gone past a save that's in doubt stays unfinished for as long as its history lacks the next
  revision.
- If a page is gone and its rename was never confirmed, undo reports the rename's lines as skipped.
- Once an undo has been applied, even in part, its record can't be used to rename again.
- A record holds the text of the pages that changed, so its folder is created private. A folder that's
  there already keeps its permissions.
- A file of exceptions is UTF-8, and may have a byte-order mark. `phrase`, `page` and `section` are in lower
  case, and white space around a NAME or a HEADING is ignored.
- Two files have the same exceptions if they differ only in order, in repeats, or in the case and spacing of
  a phrase or a heading. A repeated exception gets a `Kept` line each time.
- As in a term, emphasis only splits a phrase at a space: `phrase Acme, Inc.` doesn't find `**Acme**, Inc.`
- A phrase only keeps a mention in a link's heading if all of it is in that heading. So `phrase #acme` doesn't
  hold back `[[Guide#Acme]]`.
- A link that can't follow its heading is listed for that reason, and not also for a phrase in it.
- A line of `#` marks with no name doesn't end a kept section.
- A rename of just the case corrects a link even if its heading needs no change, unless a `page` or `section`
  exception names the page at either end.
- The `Kept` lines count every page that was read, even if it couldn't be saved. One that the campaign has saved
  counts as it was before that, unless it has since been deleted.
- A run that leaves a page unfinished still prints them, and exits with 1. An undo never prints them, and a
  record from a release that didn't note them counts as having printed them.
- A campaign starts once the wiki has listed its pages. A run that stops before that records no exceptions
  and no article.
- An undo reports a link that it leads from a kept heading back to an earlier one of the same name, even if
  that only leaves the link as it was before the rename.
- If a rename leaves a heading's name to a kept heading further down, a link of that name that was seen before
  the heading's page was saved means the renamed section, and follows it in any run. If a page has more such
  links now, or couldn't be read then, a later run leaves them. They're reported as broken, except for one that
  was added to a page that the campaign had saved.
- A `Kept` line doesn't count a mention that's already part of the new term, as Acme is of Acme Cloud. So an
  exception that covers nothing else counts 0.
- `aN` becomes `a`.
- Emphasis marks are `*` and `_`. A `[` only starts a link if its `]` is followed by `(`, so "an [Acme] box"
  keeps its article. So does "an [[Guide#Acme]]", which has no label.
- An article in a heading is part of its new name, so it changes in the links to that heading too. In a
  rename of just the case, a link whose mention needs no change keeps its article, and is reported as broken.
- An article stays if it's in an address, or is itself part of a mention of either term.
- If the new term contains the old, a mention is left and listed where its new article would help to spell the
  old term, as in renaming Plan A to Plan A Plus in "we plan an Plan A launch".
- A `phrase` exception doesn't protect an article, as `phrase plan A` might seem to in "plan A Acme".
  `phrase plan A Acme` keeps both.
- If undo takes back an article and its mention in different runs, the replacement counts with its mention.

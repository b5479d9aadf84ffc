# Notes

## Rules that must always hold
They hold within the limits that README.md lists.
1. Code, quotations and all text outside a replacement stay the same, character for character. Nor does a
   rename ever change an address.
2. A colleague's save is never overwritten: no run saves over text that it hasn't read, unless that was
   written as the run was saving that page.
3. No passage is replaced twice, or taken back twice, even if the new term contains the old, and however
   often a run is repeated.
4. Every change to the wiki can be undone from the record, whenever the run was cut off. If nobody
   has edited since, undo gives back exactly the pages that were there, once the wiki accepts its saves.
5. Undo leaves any line that someone has since rewritten, and says so.
6. After a rename or an undo, a link that led to a section still leads to that same section, or is
   reported as broken.
7. A preview changes nothing.
8. No run of a campaign changes a mention that its exceptions keep, however it's cut off or repeated.
   They hold back nothing else, except through the rules for headings and links, and rule 3.
9. A rename changes an article only with `--article`, and only if it replaces the mention after it.
10. No campaign finishes without having reported each exception that covers nothing.

## Other rules
These are the ones that neither SPEC.md nor README.md gives.

### Terms
- A term can't have markup or quotation marks in it, or start with any of `# > ~ + -`.
- "Acme's" and "Acme-based" have the whole word Acme. "Acmes", "acme_client" and "acme.conf" don't, and
  aren't listed as left. Any emoji or Japanese letter ends a word, even ℹ️, 1️⃣ or ー, but an accent belongs to
  its letter.
- A term that's wrapped over two lines is replaced, which joins them. One that's split by emphasis (`*` or
  `_`), as in `**Acme** Cloud`, is left and listed. Emphasis only splits a term or a phrase at a space, so
  `phrase Acme, Inc.` doesn't find `**Acme**, Inc.`
- Lower case, capitals, title case and sentence case carry over. A mention that's spelled just as the
  old term was typed gets the new term as typed, if both have a capital or they differ only in case.
- A mention that's already part of the new term stays, and no `Kept` line counts it. Renaming Acme to Acme
  Cloud leaves "Acme Cloud".
- Rule 3 reaches across records only if the new term contains the old. A mention is then left and listed
  wherever another campaign would replace it again:
  - where the new term couldn't be found, as in renaming C++ to C++ Pro in "C++17"
  - where it lies across an end of the new term
  - where its new article would help to spell the old term, as in renaming Plan A to Plan A Plus in
    "we plan an Plan A launch"
  - everywhere on its page, if leaving one means leaving another, ten times over.

### Markup
- In a list, code is indented four columns past its item's text, and may start on the bullet's line.
  A horizontal rule such as `* * *` isn't a list item.
- Single quotation marks don't open a quotation, and nor does a `"` after a digit. Inside "…", a `"` at the
  front of a word opens another.
- Inline code or a quotation that isn't closed runs to the end of its paragraph. A stray closing mark, at
  the back of a word, reaches back to the section's latest block with a mark that isn't closed, or only by
  what may be an inch mark.
- Inside `<code>`, `<pre>` or `<blockquote>`, only tags of that name count as markup, even between backticks.
  The text after the closing tag goes on as a paragraph. `<code/>` and `\<code>` are opening tags too, but a
  tag in a page's name or a link's `(target)` is part of that address.
- The name in an e-mail address may have apostrophes, and letters of any script that has capitals. A dotted
  name ends at its last part that's two or more letters, so acme-1.2.tar.bz2 is left.
- A mention that's only partly in an address is left and listed, as Acme Cloud is in "Acme cloud-docs.io".

### Headings and links
- Pages keep their names. A link names its page exactly, and leads to the first heading there that has its
  name, in any case and spacing.
- A link that a run leads to another section is reported as broken, though a heading has its name. An undo
  reports one that it leads from a kept heading back to an earlier one, or a `[label](#anchor)` that it parts,
  even if that only leaves the link as it was before the rename.
- Each later run of the campaign lists again a heading that was left for its name, and exits with 3, but
  doesn't rename it on a page that it has saved. It also reports a parted anchor again, until the link or
  its heading is mended.
- A link that an earlier run parted from its section goes back to it once its line can be changed, even if
  it has since led to a colleague's heading of the same name. That isn't reported again.
- If a heading is given the old name after its page was saved, a later run can't tell which section a link
  of that name means. On a page that it hasn't saved yet, it leaves the link and reports it as broken.
- If a rename leaves a heading's name to a kept heading further down, a link of that name that was seen before
  the heading's page was saved means the renamed section, and follows it in any run. If a page has more such
  links now, or couldn't be read then, a later run leaves them. They're reported as broken, except for one that
  was added to a page that the campaign had saved.
- A rename of just the case corrects a link even if its heading needs no change, unless a `page` or `section`
  exception names the page at either end. A link whose mention needs no change keeps its article, and is
  reported as broken if its heading's article changes.

### Exceptions
- A file of exceptions is UTF-8, and may have a byte-order mark. `phrase`, `page` and `section` are in lower
  case, and white space around a NAME or a HEADING is ignored.
- Two files have the same exceptions if they differ only in order, in repeats, or in the case and spacing of
  a phrase or a heading. A repeated exception gets a `Kept` line each time.
- A phrase only keeps a mention in a link's heading if all of it is in that heading, so `phrase #acme` doesn't
  hold back `[[Guide#Acme]]`. A link that can't follow its heading is listed for that reason, and not also for
  a phrase in it.
- A line of `#` marks with no name doesn't end a kept section.
- The `Kept` lines count every page that was read, even if it couldn't be saved. One that the campaign has saved
  counts as it was before that, unless it has since been deleted.
- A run that leaves a page unfinished still prints the `Kept` lines, and exits with 1. An undo never prints
  them, and a record from a release that didn't note them counts as having printed them.

### Articles
- `aN` becomes `a`.
- A `[` only starts a link if its `]` is followed by `(`, so "an [Acme] box" keeps its article. So does
  "an [[Guide#Acme]]", which has no label.
- An article in a heading is part of its new name, so it changes in the links to that heading too.
- If undo takes back an article and its mention in different runs, the replacement counts with its mention.

### Undo
- Undo restores a line that has only moved. It skips one that has become code or a quotation, one
  that can't be told from an identical line, and a link whose heading keeps the new name,
  even if another heading has the old one.
- A skipped line that no longer exists is reported as the campaign left it, and numbered as if nobody else
  had edited since its first save. That includes the lines of an unconfirmed rename whose page is gone. A later
  undo lists each skipped line with the reason that holds then.
- If joining a wrapped term made a link of text that wasn't one, undo takes it apart again, and doesn't
  report it as broken.
- Undoing a record from the first release takes apart the headings that it merged, and sends each
  link back to the section that it had before the rename.

### Saving and the record
- A campaign starts once the wiki has listed its pages. A run that stops before that records no exceptions
  and no article.
- A record holds the text of the pages that changed, so its folder is created private. A folder that's
  there already keeps its permissions.
- A page waits for the next run if it links to an affected heading in a page that's unfinished, or if others
  save it first 20 times in a row.
- A page that can't be read is taken to be as the record last saw it. If the record doesn't have it,
  its links aren't checked.
- A page whose text has half a surrogate pair, as from a cut emoji, is reported as refused.
- A page that's saved again counts among this run's pages, and not the earlier run's. That save's comment
  has its number, as in "part 2".
- A save that was refused or never confirmed is sent again just as it was. If that leaves something that
  can now be done, the same run saves the page once more, and prints both changes under one name.
- Such a save is canceled instead, and its page planned afresh, if the page has been made again and has the
  revision that the save was meant for. So is an earlier release's rename that would change code, a quotation
  or an address, or anything outside a link's heading that's now left.
- If the page now has a lower revision, the save is written off, and the page is planned afresh. If it has a
  higher one, it stays unfinished for as long as its history lacks the revision after the save's.

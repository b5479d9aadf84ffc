# Notes

## Open questions
- **Which wiki?** SPEC.md names no API and no markup, so README.md defines a small one of each. The
  API includes a page's history, because nothing else can tell whether a save whose reply was lost
  went through. src/wiki.stet is the only module that knows the API.
- **Is text in quotation marks a quotation?** It's taken to be one, as a `>` block is, since
  misquoting someone is worse than missing a mention. Each mention that's left is listed.
- **How large is a passage?** It's taken to be a line. If someone has changed any part of a line,
  undo leaves all of that line, since their words may depend on the new name.

## Rules that must always hold
1. Code, quotations and all text outside a replacement stay the same, character for character.
2. A colleague's save is never overwritten.
3. No passage is replaced twice, even if the new term contains the old or a run is repeated.
4. Every change to the wiki can be undone from the record, whenever the run was cut off. If nobody
   has edited since, undo gives back exactly the pages that were there.
5. Undo leaves any passage that someone has since rewritten, and says so.
6. A link to a heading follows that heading, or else is reported as broken.
7. A preview changes nothing.

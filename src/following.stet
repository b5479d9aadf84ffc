// Decides whether a link such as [[Page#Heading]] may be changed as its heading is.
part of rename

// Returns the start of each link that has one of the mentions, and can't follow its heading.
fn Rename.staying_links(
  self,
  page: Str,
  text: Str,
  outline: Outline,
  mentions: [Mention],
  known: Headings,
) -> Set<Size> {
  older = known.older_links(page, text, outline)
  var staying = Set<Size>()
  for group in mentions.chunks_by(mention => outline.link_at(mention.start)?.start) {
    link = outline.link_at(group[0].start) else continue
    name = text[link.start..link.end]
    if not @may_follow(page, link.target(page), name, known, older.has(link.start)) {
      staying.add(link.start)
    }
  }

  staying
}

// Whether a link on `page` may be changed as the heading that it names on `target` would be.
fn Rename.may_follow(
  self,
  page: Str,
  target: Str,
  name: Str,
  known: Headings,
  is_older: Bool,
) -> Bool {
  new_name = @of_heading(name)
  if not known.may_follow(target, name, new_name, is_older) { return false }

  // A change of case would keep the link's section even if the heading stays.
  new_name == name
    or known.is_edited(target, name)
    or not (@exceptions.names(page) or @exceptions.names(target))
}

// What a heading of this name would become, if it were its page's only one and in no kept part.
pub fn Rename.of_heading(self, name: Str) -> Text {
  line = "# {name}"
  outline = markup.parse(line)
  misfits = @misfits(line, outline)
  plan = @plan_mentions([], misfits, "", line, outline, Headings())
  edits.apply_to_text(line, articles.added(plan.edits, misfits)).trim_prefix("# ")
}

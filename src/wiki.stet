// The wiki's HTTP API, which README.md describes.
import json { Json }
import settings
import web
import ./rate_limits { Pauses, is_limited }

// `patience` is how long a call may wait for a rate limit to lift.
pub type Wiki { api: web.Client, patience: Duration = rate_limits.max_wait }

// A refusal is the wiki's decision, such as for a locked page. Anything else may pass with time,
// even a rate limit that has been waited on in vain.
pub type Trouble = refused(Text) | unavailable(Text) | limited

pub fn Trouble.message(self) -> Str {
  match self {
    :refused(message) | :unavailable(message) => message
    :limited => "the wiki answered 429"
  }
}

// A page's revisions are numbered in steps of one.
pub type Revision = Int where it >= 0

pub data Page { revision: Revision, text: Text }
pub Page is Json

data Listing is Json { pages: List<Text>, next: Text? }

data PageReply is Json { revision: Revision, text: json.RawJson }
data PastRevision is Json { comment: Text }
data Save is Json { base_revision: Revision, text: Text, comment: Text }
data Saved is Json { revision: Revision }

const max_reply_bytes = 1 << 30
const get_request = web.Request { max_body: max_reply_bytes }

// The token goes only to this URL's host, and no other code can read it.
pub fn at(url: Url) -> Wiki {
  auth = if settings.has("WIKI_TOKEN") {
    some(web.bearer_from_env("WIKI_TOKEN", url))
  } else {
    none
  }

  retry = web.Retry { statuses: [500, 502, 503, 504], keep_last_response: true }
  Wiki { api: web.Client { site: web.site(url), auth, timeout: 30s, retry } }
}

// Returns the name of every page, once.
pub fn Wiki.names(self) -> List<Text> {
  var names = Set<Text>(), cursors = Set<Text>(), path: Url = "/pages"
  loop {
    listing = @get<Listing>(path) else fail Trouble.unavailable("there's no wiki at this address")
    names.extend(listing.pages)
    next = listing.next else return names.keys()
    if cursors.has(next) {
      fail Trouble.unavailable("the wiki's list of pages goes in a circle")
    }

    cursors.add(next)
    path = "/pages?from={next}"
  }
}

pub fn Wiki.is_up(self) -> Bool {
  (@get<Listing>("/pages") is not none) catch _ { false }
}

// Returns none if there's no such page. The name goes in the query, where it may be any text.
pub fn Wiki.read(self, name: Str) -> Page? {
  page = try @get<PageReply>(page_path(name))
  if page.revision == Int.max_value() {
    fail Trouble.refused("the page has no revision numbers left")
  }

  // It would be read as U+FFFD, and saved as that.
  if json.has_lone_surrogate(page.text.text()) {
    fail Trouble.refused("the page has half a character, which a save would lose")
  }

  text =
    json.unquote(page.text.text()) else fail Trouble.unavailable("the wiki's reply has no text")
  Page { revision: page.revision, text }
}

// Returns none if the page's history has no such revision.
pub fn Wiki.comment_of(self, name: Str, revision: Int) -> Text? {
  @get<PastRevision>("/page?name={name}&revision={revision}")?.comment
}

// What became of a save. Unless it's `confirmed`, its page has changed or is gone.
pub type Saving =
  | confirmed  // The wiki took it as the next revision.
  | withheld   // The change was seen in time, so no copy of the save can have arrived.
  | conflict   // A copy may have arrived all the same, as a call is repeated if its reply is lost.

// The wiki checks only the revision's number, which a page that was made again may have too. So
// this first reads the page once more, and again after each pause for a rate limit. If it fails,
// the save may have arrived.
pub fn Wiki.save(self, name: Str, base: Page, text: Str, comment: Str) -> Saving {
  claim before web.Client.send(_, path, request) {
    request.method == "GET"
      or path == page_path(name)
        and request.method == "PUT"
        and request.body is :json(sent)
        and json.spells(sent, Save { base_revision: base.revision, text, comment })
  }

  // It's only sent if the page's text and revision were the base's when they were last read.
  claim before web.Client.send(_, _, request) {
    request.method == "GET" or last Wiki.read(_, name) returned some(found) and found == base
  }

  body = json.encode(Save { base_revision: base.revision, text, comment })
  put = web.Request { method: "PUT", body: :json(body) }
  var may_have_arrived = false
  last_reply = rate_limits.persist(@patience, pauses => {
    if Wiki { ..self, patience: pauses.time_left() }.read(name) != base { fail Stop.page_changed }
    reply = @api.send(page_path(name), put)
    if not reply.shows_not_done() { may_have_arrived = true }
    if @is_starved_by_reads(name, reply, pauses) { fail Stop.no_room_to_read }
    reply
  }) catch Stop(why) {
    match why {
      :page_changed => return if may_have_arrived { :conflict } else { :withheld }
      :no_room_to_read => @call(page_path(name), put)
    }
  }

  outcome(last_reply, base)
}

// Why a save stops reading its page and trying again.
type Stop = page_changed | no_room_to_read

// Whether the limit lets just one call through at a time, so that the read before each try uses
// that up, and the save has to go without. A 429 on the first try is no sign of that, as earlier
// calls may have spent the allowance. But the second follows a read that waited for the limit to
// lift. Later tries don't ask again, since asking takes two calls.
fn Wiki.is_starved_by_reads(self, name: Str, reply: web.SendResult, pauses: Pauses) -> Bool {
  is_limited(reply) and pauses.is_second_try() and not @allows_two_reads(name)
}

fn Wiki.allows_two_reads(self, name: Str) -> Bool {
  for _ in 0..2 {
    if is_limited(@api.send(page_path(name), get_request)) { return false }
  }

  true
}

fn outcome(result: web.SendResult, base: Page) -> Saving {
  if result.status() is some(404 | 409) { return :conflict }
  if parse<Saved>(result).revision != base.revision + 1 {
    fail Trouble.unavailable("the wiki didn't confirm the save as the next revision")
  }

  :confirmed
}

fn page_path(name: Str) -> Url { "/page?name={name}" }

fn Wiki.get<T: Json + Owned>(self, path: Url) -> T? {
  claim before web.Client.send(_, _, request) { request.method == "GET" }

  result = @call(path, get_request)
  if result.status() == 404 { return none }
  parse<T>(result)
}

fn Wiki.call(self, path: Url, request: web.Request) -> web.SendResult {
  rate_limits.persist(@patience, _ => @api.send(path, request))
}

fn parse<T: Json + Owned>(result: web.SendResult) -> T {
  if is_limited(result) { fail Trouble.limited }
  :response(response) = result else fail Trouble.unavailable(result.describe())
  if not response.ok() {
    message = "the wiki answered {response.status}"
    fail if is_refusal(response.status) {
      Trouble.refused(message)
    } else {
      Trouble.unavailable(message)
    }
  }

  json.decode<T>(response.body) catch e {
    fail Trouble.unavailable("the wiki's reply can't be read: {e}")
  }
}

// A bad token and a timeout say nothing about the page.
fn is_refusal(status: u16) -> Bool { 400 <= status < 500 and status is not 401 | 408 }

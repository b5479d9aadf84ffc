// A wiki for the tests to run the real main against.
import json
import server/scenarios { FakeResponse, PeerRequest, Peers }

pub data Revision { text: Text, comment: Text = "" }

pub shared type FakeWiki {
  pub history: Map<Text, List<Revision>> = Map(),
  // The status with which each read or each save of a page fails.
  pub read_errors: Map<Text, Int> = Map(),
  pub save_errors: Map<Text, Int> = Map(),
  // The pages that are locked as soon as the program has saved them.
  pub locked_once_saved: Set<Text> = Set(),
  // A colleague's saves. Just ahead of each of the program's, they're made up to the next of that
  // page.
  pub rival_saves: List<(Text, Text)> = [],
  pub remake: Remake? = none,
  // While this is set, the reply to each save is lost, and a colleague at once adds this text.
  pub addition_after_lost_reply: Text? = none,
  // The saves of these pages fail at a gateway that passes them on much later.
  pub held_pages: Set<Text> = Set(),
  pub held_saves: List<(Text, PeerRequest)> = [],
  // The held saves arrive just ahead of this page's next.
  pub overtaken_page: Text? = none,
  // Each call so far, such as "GET pages", "GET page A", "GET page A 2" or "PUT page A".
  pub log: List<Text> = [],
  pub glitches: List<Glitch> = [],
  pub rate_limit: RateLimit? = none,
  // Each page's name and text, as the program has read or saved it.
  pub seen: Set<(Text, Text)> = Set(),
}

// The reply that a call gets, once the call `after` has been made.
pub data Glitch { call: Text, after: Text? = none, status: Int = 200, body: Text = "" }

// As the call `during` arrives, a colleague deletes the page and makes it again, with these texts.
pub data Remake { during: Text, page: Text, texts: List<Text> }

// Once `allowance` calls that start with `covers` are through, those get 429 for a time.
pub data RateLimit {
  allowance: Int,
  lasts: Duration,
  covers: Text = "",
  retry_after: Int? = none,
  used: Int = 0,
  lifts_at: Moment? = none,
}

// Returns none if the call may go through.
fn RateLimit.refusal(edit self, call: Str, now: Moment) -> FakeResponse? {
  if not call.starts_with(@covers) { return none }
  if @lifts_at is some(end) and now >= end { (@used, @lifts_at) = (0, none) }
  if @used < @allowance {
    @used += 1
    return none
  }

  @lifts_at = @lifts_at else (now + @lasts)
  FakeResponse {
    status: 429,
    headers: if @retry_after is some(seconds) { [("retry-after", "{seconds}")] } else { [] },
  }
}

pub FakeWiki is Peers {
  fn respond(edit self, request: PeerRequest) -> FakeResponse {
    if request.header("authorization") != "Bearer placeholder-token" {
      return FakeResponse { status: 401 }
    }

    name = request.query.get("name") else ""
    call = "{request.route.join(" ")} {name} {request.query.get("revision") else ""}"
    glitch = @glitches.first_where(each => {
      each.call == call.trim() and (each.after.map(earlier => @log.has(earlier)) else true)
    })

    @log.push(call.trim())
    if @remake?.during == call.trim() and @remake.take() is some(remake) {
      @make_again(remake.page, remake.texts)
    }

    if edit @rate_limit is some(limit) and limit.refusal(call, request.at) is some(refusal) {
      return refusal
    }

    if glitch is some(found) {
      return FakeResponse { status: found.status, body: found.body }
    }

    match request.route {
      ["GET", "pages"] => @list(request.query.get("from")?.to_int() else 0)
      ["GET", "page"] => @read(name, request.query.get("revision")?.to_int())
      ["PUT", "page"] => @save(name, request)
      else => FakeResponse { status: 400 }
    }
  }
}

// Names come two at a time.
fn FakeWiki.list(self, from: Int) -> FakeResponse {
  names = json.encode(@history.keys()[from..].first_items(2))
  next = if from + 2 < @history.size { "\"{from + 2}\"" } else { "null" }
  FakeResponse { body: "\{\"pages\":{names},\"next\":{next}\}" }
}

fn FakeWiki.read(edit self, name: Str, wanted: Int?) -> FakeResponse {
  if @read_errors.get(name) is some(status) { return FakeResponse { status } }
  revisions = @history.get(name) else return FakeResponse { status: 404 }
  number = wanted else revisions.size
  found = revisions.get(number - 1) else return FakeResponse { status: 404 }
  @seen.add((name, found.text))
  FakeResponse {
    body: json.object()
      .put("revision", number)
      .put("text", found.text)
      .put("comment", found.comment)
      .finish(),
  }
}

fn FakeWiki.save(edit self, name: Str, request: PeerRequest) -> FakeResponse {
  if @held_pages.has(name) {
    @held_saves.push((name, request))
    return FakeResponse { status: 504 }
  }

  if @overtaken_page == name {
    @overtaken_page = none
    @release_saves()
  }

  if @rival_saves.find_where(((page, _)) => page == name) is some(index) {
    for _ in 0..=index {
      (page, text) = @rival_saves.remove(0)
      @write(page, text)
    }
  }

  if @save_errors.get(name) is some(status) { return FakeResponse { status } }
  edit revisions = @history.get(name) else return FakeResponse { status: 404 }
  if request.int_at("base_revision") != revisions.size { return FakeResponse { status: 409 } }

  saved = Revision { text: request.text_at("text"), comment: request.text_at("comment") }
  expect revisions.all(earlier => earlier.comment != saved.comment)  // Nothing is done twice.
  expect @seen.has((name, revisions[revisions.size - 1].text))  // Nothing is saved over unread.
  revisions.push(saved)
  @seen.add((name, saved.text))
  if @locked_once_saved.has(name) { @save_errors[name] = 403 }
  reply = FakeResponse { body: json.object().put("revision", revisions.size).finish() }
  addition = @addition_after_lost_reply else return reply
  @write(name, saved.text + addition)
  FakeResponse { status: 0 }
}

pub fn FakeWiki.release_saves(edit self) {
  for (name, request) in replace(edit @held_saves, []) { _ = @save(name, request) }
}

// Ends every kind of trouble. Saves that were held up are still on their way.
pub fn FakeWiki.recover(edit self) {
  self = FakeWiki { history: @history, held_saves: @held_saves, log: @log, seen: @seen }
}

pub fn FakeWiki.text(self, name: Str) -> Text { @history[name][@history[name].size - 1].text }

// Saves a page as a colleague would.
pub fn FakeWiki.write(edit self, name: Str, text: Str) {
  @history.get_or_insert(name, []).push(Revision { text })
}

// Deletes a page and makes another of that name, whose revisions are numbered from 1 again.
pub fn FakeWiki.make_again(edit self, name: Str, texts: [Text]) {
  @history[name] = texts.map(text => Revision { text })
}

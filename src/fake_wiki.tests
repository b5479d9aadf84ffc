// A wiki for the tests to run the real main against.
import json
import server/scenarios { FakeResponse, PeerRequest, Peers }

pub data Revision { text: Text, comment: Text = "" }

pub shared type FakeWiki {
  pub history: Map<Text, List<Revision>> = Map(),
  // The status with which each read of a page fails.
  pub read_errors: Map<Text, Int> = Map(),
}

pub FakeWiki is Peers {
  fn respond(edit self, request: PeerRequest) -> FakeResponse {
    if request.header("authorization") != "Bearer placeholder-token" {
      return FakeResponse { status: 401 }
    }

    name = request.query.get("name") else ""
    match request.route {
      ["GET", "pages"] => @list(request.query.get("from")?.to_int() else 0)
      ["GET", "page"] => @read(name)
      else => FakeResponse { status: 400 }
    }
  }
}

// Names come two at a time.
fn FakeWiki.list(self, from: Int) -> FakeResponse {
  names = json.encode(@history.keys()[from..].first_items(2))
  next = if from + 2 < @history.size { "\"{from + 2}\"" } else { "null" }
  FakeResponse { body: "\{\"pages\":{names},\"next\":{next}\}" }
}

fn FakeWiki.read(self, name: Str) -> FakeResponse {
  if @read_errors.get(name) is some(status) { return FakeResponse { status } }
  revisions = @history.get(name) else return FakeResponse { status: 404 }
  number = revisions.size
  FakeResponse {
    body: json.object().put("revision", number).put("text", revisions[number - 1].text).finish(),
  }
}

// Saves a page as a colleague would.
pub fn FakeWiki.write(edit self, name: Str, text: Str) {
  @history.get_or_insert(name, []).push(Revision { text })
}

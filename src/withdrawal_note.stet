// A rule on the data can't see a request, so this tells it which revision a request withdrew. The
// id is read from the request itself, which leaves a handler no way to name another. That's why
// it's apart from withdrawal.stet, whose handler could otherwise edit the note.
import server/http
import server/store

data Asked {}

// Only the latest is kept, since the rules need it just for the change that it's noted in.
pub type Withdrawals { latest: store.Table<Text, Asked, store.Unsaved> = store.Table() }

pub Withdrawals is store.Tables

pub fn Withdrawals.new() -> Withdrawals { Withdrawals {} }

pub fn Withdrawals.has(self, id: Str) -> Bool { @latest.has(id) }

// Notes the revision that this request asks to withdraw, if it's that kind of request.
pub fn Withdrawals.note(edit self, request: http.Request) {
  claim every id: Text {
    @has(id) == (request.method == "DELETE" and request.path == "/revisions/" + id)
  }

  @note_line(request.method, request.path)
}

// A request's path has already been decoded.
fn Withdrawals.note_line(edit self, method: Str, path: Str) {
  @latest.clear()
  if method == "DELETE" and path.strip_prefix("/revisions/") is some(id) {
    @latest.put(id, Asked {})
  }
}

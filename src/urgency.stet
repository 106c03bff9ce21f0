// The routes by which headquarters says which files are urgent.
import json { Json }
import server/http { Request, Response, SignedIn }
import server/verbs { Verbs }
import ./access { Engineer }
import ./health
import ./names { FileName }
import ./state { database, UrgentMark }

pub fn add_routes(edit router: http.Router<Text>) {
  router.write("PUT /urgent/:name", mark)
  router.write("DELETE /urgent/:name", unmark)
  router.read("GET /urgent", list)
}

fn mark(caller: Engineer, request: Request, name: FileName) -> Response {
  health.write_change(request, caller.user, (state, tx) => {
    if not state.urgent.has(name) {
      state.urgent.insert(name, UrgentMark { by: tx.user_id, at: tx.now })
    }

    http.empty(204)
  })
}

fn unmark(caller: Engineer, request: Request, name: FileName) -> Response {
  health.write_change(request, caller.user, (state, _) => {
    state.urgent.remove(name)
    http.empty(204)
  })
}

data Wanted is http.Query { from: Text = "" }
data MarkView is Json { name: Text, by: Text, at: Moment }
data MarkList is Json { urgent: List<MarkView>, next: Text? }

fn list(_: SignedIn<Text>, request: Request, wanted: Wanted) -> MarkList {
  database.read(request, state => {
    page = state.urgent.all()
      .page(wanted.from, 100, (name, it) => MarkView { name, by: it.by, at: it.at })
    MarkList { urgent: page.items, next: page.next }
  })
}

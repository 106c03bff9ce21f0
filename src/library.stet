// The routes that show revisions, and give finished ones to headquarters.
import error
import json { Json }
import server/http { Request, Response, SignedIn }
import server/verbs { Verbs }
import ./access { Engineer }
import ./names { FileName }
import ./piece { held_bytes }
import ./revision { Status }
import ./state { database, State }
import ./views { RevisionView }

pub fn add_routes(edit router: http.Router<Text>) {
  router.read("GET /revisions", list)
  router.read("GET /revisions/:id", show)
  router.read("GET /revisions/:id/content", download)
  router.read("GET /files/:name", download_newest)
}

type PageSize = Int where 1 <= it <= 200

data Wanted is http.Query {
  name: FileName?,
  status: Status?,
  from: Text = "",
  limit: PageSize = 50,
}

data RevisionList is Json { revisions: List<RevisionView>, next: Text? }

fn list(_: SignedIn<Text>, request: Request, wanted: Wanted) -> RevisionList {
  database.read(request, state => {
    newest_first = state.revisions.all().reversed()
    page = newest_first.page(wanted.from, wanted.limit, (id, revision) => {
      if wanted.name is some(name) and revision.declared.name != name { return none }
      if wanted.status is some(status) and revision.status != status { return none }
      views.summary(state, id)
    })

    RevisionList { revisions: page.items, next: page.next }
  })
}

fn show(_: SignedIn<Text>, request: Request, id: Str) -> RevisionView {
  database.read(request, state => views.in_full(state, id))
}

fn download(_: Engineer, request: Request, id: Str) -> Response {
  database.read(request, state => released_file(state, id))
}

// The newest is the one that was declared last, whichever finished last.
fn download_newest(_: Engineer, request: Request, name: FileName) -> Response {
  database.read(request, state => {
    for row in state.revisions.all_with_key(it => it.name, name).reversed() {
      if row.value().status is :released { return released_file(state, row.key()) }
    }

    fail error.not_found("no revision of this file has been released")
  })
}

fn released_file(state: State, id: Str) -> Response {
  claim if succeeds { state.revisions.row(id)?.status == :released }

  revision = error.found(state.revisions.get(id))
  if revision.status is not :released {
    fail error.conflict("this revision hasn't been released", code: "not_released")
  }

  http.user_file_download(
    "application/octet-stream",
    revision.declared.name,
    held_bytes(state.pieces, id),
  ).header("etag", "\"{revision.declared.sha256}\"")
}

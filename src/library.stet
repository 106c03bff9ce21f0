// The routes that show revisions, and give finished ones to headquarters.
import error
import server/http { Request, Response, SignedIn }
import server/verbs { Verbs }
import ./access { Engineer }
import ./state { database, State }
import ./views { RevisionView }

pub fn add_routes(edit router: http.Router<Text>) {
  router.read("GET /revisions/:id", show)
  router.read("GET /revisions/:id/content", download)
}

fn show(_: SignedIn<Text>, request: Request, id: Str) -> RevisionView {
  database.read(request, state => views.in_full(state, id))
}

fn download(_: Engineer, request: Request, id: Str) -> Response {
  database.read(request, state => released_file(state, id))
}

fn released_file(state: State, id: Str) -> Response {
  claim if succeeds { state.revisions.row(id)?.status == :released }

  revision = error.found(state.revisions.get(id))
  if revision.status is not :released {
    fail error.conflict("this revision hasn't been released", code: "not_released")
  }

  http.user_file_download("application/octet-stream", revision.declared.name, state.held_bytes(id))
    .header("etag", "\"{revision.declared.sha256}\"")
}

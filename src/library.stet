// The routes that show revisions, and give finished ones to headquarters.
import error
import json { Json }
import server/http { Request, Response, SignedIn }
import server/verbs { Verbs }
import ./access { Engineer }
import ./names { FileName }
import ./piece { are_parts_of, held_bytes, is_whole }
import ./revision { Status }
import ./state { database, State }
import ./validity { is_valid }
import ./views { RevisionView }

pub fn add_routes(edit router: http.Router<Text>) {
  router.read("GET /revisions", list)
  router.read("GET /revisions/:id", show)
  router.read("GET /revisions/:id/content", download)
  router.read("GET /files/:name", download_newest)
}

type PageSize = Int where 1 <= it <= 200

data Wanted is http.Query {
  name: FileName?,
  status: Status?,
  from: Text = "",
  limit: PageSize = 50,
}

data RevisionList is Json { revisions: List<RevisionView>, next: Text? }

fn list(_: SignedIn<Text>, request: Request, wanted: Wanted) -> RevisionList {
  database.read(request, state => {
    newest_first = state.revisions.all().reversed()
    page = newest_first.page(wanted.from, wanted.limit, (id, revision) => {
      if wanted.name is some(name) and revision.declared.name != name { return none }
      if wanted.status is some(status) and revision.status != status { return none }
      views.summary(state, id)
    })

    RevisionList { revisions: page.items, next: page.next }
  })
}

fn show(_: SignedIn<Text>, request: Request, id: Str) -> RevisionView {
  database.read(request, state => views.in_full(state, id))
}

fn download(caller: Engineer, request: Request, id: Str) -> Response {
  claim if succeeds {
    any released_file(_, _, asked) returned reply { asked == id and identical(reply, result) }
  }

  database.read(request, state => released_file(caller, state, id))
}

fn download_newest(caller: Engineer, request: Request, name: FileName) -> Response {
  database.read(request, state => {
    id = newest_released(state, name)
      else fail error.not_found("no revision of this file has been released")
    released_file(caller, state, id)
  })
}

// The newest is the one that was declared last, whichever finished last.
fn newest_released(state: State, name: FileName) -> Text? {
  claim if result is some(id) { is_release_of(state, id, name) }
  claim every other: Text {
    if is_release_of(state, other, name) { result is some(id) and other <= id }
  }

  for row in state.revisions.all_with_key(it => it.name, name).reversed() {
    if row.value().status is :released { return row.key() }
  }

  none
}

spec fn is_release_of(state: State, id: Str, name: Str) -> Bool {
  state.revisions.row(id) is some(it) and it.status is :released and it.declared.name == name
}

// Every download is made here, and asking for an Engineer keeps the station's routes from making
// one.
fn released_file(_: Engineer, state: State, id: Str) -> Response {
  claim succeeds == (state.revisions.row(id)?.status == :released)

  // The body is the revision's stored bytes, and has the declared length and SHA-256.
  claim if succeeds and is_valid(state) {
    result.status == 200
      and result.bytes() is some(body)
      and state.revisions.row(id) is some(it)
      and it.declared.matches(body)
      and are_parts_of(state.pieces, id, body)
  }

  revision = error.found(state.revisions.get(id))
  if revision.status is not :released {
    fail error.conflict("this revision hasn't been released", code: "not_released")
  }

  prove if is_valid(state) { is_whole(state.pieces, id, revision.declared.length) }
  file = held_bytes(state.pieces, id)
  http.user_file_download("application/octet-stream", revision.declared.name, file)
    .header("etag", "\"{revision.declared.sha256}\"")
}

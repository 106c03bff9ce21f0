// The routes by which the station sends a revision's missing bytes, as plain uploads or as packs.
import error
import system
import tasks
import server/http { Request }
import server/verbs { Verbs }
import ./access { Electrician }
import ./health
import ./ledger { max_file_bytes }
import ./pack
import ./rebuild
import ./state { database, State }
import ./upload_body
import ./views

pub fn add_routes(edit router: http.Router<Text>) {
  // Each of these may have to read a whole file.
  router.with(http.Options { cpu: 10s, memory: 1 << 30 }, heavy => {
    heavy.with(http.Options { max_body: max_file_bytes, stream_body: true }, streamed => {
      streamed.write_stream("PUT /revisions/:id/bytes/:offset", upload_range)
    })

    // A pack's records limit it. One that has a bad record is read that far, however long it is.
    heavy.with(
      http.Options { max_body: system.no_limit, stream_body: true, cpu: 60s },
      streamed => {
        streamed.write_stream("PUT /revisions/:id/pack", upload_pack)
      },
    )
  })
}

fn upload_range(
  caller: Electrician,
  edit out: http.Stream,
  request: Request,
  id: Str,
  offset: Size,
) {
  length = error.found(database.state().revisions.get(id)).declared.length
  error.check(offset <= length, "the offset is past the file's end")
  upload_body.check_plain(request, offset)
  out.reduce_body_limit(length - offset)

  var at = offset
  out.each_chunk(request, chunk => {
    save_arrived(caller, id, state => rebuild.receive(edit state, id, at, chunk))
    at += chunk.size
  })

  out.send(http.json_of(200, views.summary(database.state(), id)))
}

// Each part takes a pass over its revision's gaps, and other writers wait for a change.
const parts_per_change = 256

fn upload_pack(caller: Electrician, edit out: http.Stream, request: Request, id: Str) {
  var reader = pack.Reader(error.found(database.state().revisions.get(id)).declared.length)
  encoding = upload_body.check_pack(request)

  upload_body.each_decoded_chunk(edit out, request, encoding, bytes => {
    for parts in reader.read(bytes).chunks(parts_per_change) {
      save_arrived(caller, id, state => rebuild.receive_each(edit state, id, parts))
    }

    reader.check()
  })

  reader.finish()
  out.send(http.json_of(200, views.summary(database.state(), id)))
}

// The link can drop at any moment, so bytes are saved as they arrive, even if the client has gone
// by then.
fn save_arrived(caller: Electrician, id: Str, change: concurrent fn(edit State) fails error.Error) {
  tasks.uncanceled(30s, () => {
    health.save_upload(caller.user, (state, _) => {
      before = uploaded_bytes(state, id)
      change(edit state)
      uploaded_bytes(state, id) != before
    })
  })
}

fn uploaded_bytes(state: State, id: Str) -> Size? {
  state.revisions.read(id, it => it.ledger.uploaded_bytes)
}

// The routes by which the station sends a revision's missing bytes, as plain uploads or as packs.
import error
import gzip
import system
import tasks
import server/http { Request, Response }
import server/verbs { Verbs }
import ./access { Electrician }
import ./health
import ./ledger { max_file_bytes }
import ./pack
import ./rebuild
import ./state { database, State }
import ./views

pub fn add_routes(edit router: http.Router<Text>) {
  // Each of these may have to read a whole file.
  router.with(http.Options { cpu: 10s, memory: 1 << 30 }, heavy => {
    heavy.with(http.Options { max_body: max_file_bytes, stream_body: true }, streamed => {
      streamed.write_stream("PUT /revisions/:id/bytes/:offset", upload_range)
    })

    // A pack's records limit it. One that has a bad record is read that far, however long it is.
    heavy.with(
      http.Options { max_body: system.no_limit, stream_body: true, cpu: 60s },
      streamed => {
        streamed.write_stream("PUT /revisions/:id/pack", upload_pack)
      },
    )
  })
}

fn upload_range(
  caller: Electrician,
  edit out: http.Stream,
  request: Request,
  id: Str,
  offset: Size,
) {
  length = error.found(database.state().revisions.get(id)).declared.length
  error.check(offset <= length, "the offset is past the file's end")
  check_body_is_plain(request, offset)
  out.reduce_body_limit(length - offset)

  var at = offset
  out.each_chunk(request, chunk => {
    save_arrived(caller, id, state => rebuild.receive(edit state, id, at, chunk))
    at += chunk.size
  })

  out.send(http.json_of(200, views.summary(database.state(), id)))
}

// The link can drop at any moment, so bytes are saved as they arrive, even if the client has gone
// by then.
fn save_arrived(caller: Electrician, id: Str, change: concurrent fn(edit State) fails error.Error) {
  tasks.uncanceled(30s, () => {
    health.watching_save(() => database.change(caller.user, (state, _) => {
      before = uploaded_bytes(state, id)
      change(edit state)
      uploaded_bytes(state, id) != before
    }))
  })
}

fn uploaded_bytes(state: State, id: Str) -> Size? {
  state.revisions.read(id, it => it.ledger.uploaded_bytes)
}

// Uploaded bytes are never replaced, so storing a body that's really something else dooms the file.
fn check_body_is_plain(request: Request, offset: Size) {
  check_is_not_multipart(request)
  if request.header("content-encoding") is some(name)
      and not name.equals_no_case_ascii("identity") {
    fail error.new(415, "the body has to be sent with no content-encoding", code: "bad_type")
  }

  if request.header("content-range") is some(range) {
    error.check(
      range.lower_ascii().starts_with("bytes {offset}-"),
      "the content-range has to start at the path's offset",
    )
  }
}

// `media_type` would refuse a type whose parameters aren't UTF-8.
fn check_is_not_multipart(request: Request) {
  content_type = request.header_bytes("content-type") else return
  if content_type.lower_ascii().starts_with("multipart/") {
    fail error.new(415, "the body has to be sent by itself, and not in a form", code: "bad_type")
  }
}

// Each part takes a pass over its revision's gaps, and other writers wait for a change.
const parts_per_change = 256

fn upload_pack(caller: Electrician, edit out: http.Stream, request: Request, id: Str) {
  var reader = pack.Reader(error.found(database.state().revisions.get(id)).declared.length)
  check_is_not_multipart(request)
  encoding = pack_encoding(request)
  error.check(request.header("content-range") is none, "a pack can't have a content-range")

  each_decoded_chunk(edit out, request, encoding, bytes => {
    for parts in reader.read(bytes).chunks(parts_per_change) {
      save_arrived(caller, id, state => rebuild.receive_each(edit state, id, parts))
    }

    reader.check()
  })

  reader.finish()
  out.send(http.json_of(200, views.summary(database.state(), id)))
}

type Encoding = identity | gzip

fn pack_encoding(request: Request) -> Encoding {
  name = request.header("content-encoding") else return :identity
  Encoding.from_name(name.lower_ascii())
    else fail error.new(415, "a pack's content-encoding is gzip or identity", code: "bad_type")
}

// Passes on all that can be decoded from what has arrived, before it waits for more.
fn each_decoded_chunk(
  edit out: http.Stream,
  request: Request,
  encoding: Encoding,
  add: fn([u8]) fails error.Error,
) {
  if encoding is :identity { return out.each_chunk(request, add) }

  // It decodes a little at a time, so there's no need for a limit: `add` fails at a bad record.
  var decoder = gzip.Decompressor.new(:gzip, system.no_limit)
  loop {
    bytes = decoder.next(() => out.next_chunk(request)) catch gzip.Error(fault) {
      fail error.bad_request("{fault}", code: "bad_pack")
    }

    add(bytes else return)
  }
}

// The routes by which the station sends a file.
import error
import json { Json }
import tasks
import server/http { Request, Response }
import server/verbs { Verbs }
import ./access { Electrician }
import ./blocks { BlockSize, Description }
import ./ledger { max_file_bytes, Offset }
import ./names { FileName }
import ./rebuild
import ./reuse
import ./revision { Declaration, Revision, Sha256Hex }
import ./state { database }
import ./views

pub fn add_routes(edit router: http.Router<Text>) {
  // Either route may complete a file, which is then read and hashed whole.
  router.with(http.Options { cpu: 10s, memory: 1 << 30 }, heavy => {
    heavy.with(http.Options { max_body: 512 << 10, time_limit: 5m }, slow => {
      slow.write("POST /revisions", declare)
    })

    heavy.with(http.Options { max_body: max_file_bytes, stream_body: true }, streamed => {
      streamed.write_stream("PUT /revisions/:id/bytes/:offset", upload)
    })
  })
}

type RelatedNames = List<FileName> where it.size <= 8

data NewRevision is Json {
  name: FileName,
  length: Offset,
  sha256: Sha256Hex,
  block_size: BlockSize,
  blocks: List<u8>,
  related: RelatedNames = [],
}

fn declare(caller: Electrician, request: Request, new: NewRevision) -> Response {
  declared = Declaration { name: new.name, length: new.length, sha256: new.sha256 }
  description = error.check_field(
    "blocks",
    Description.unpack(new.length, new.block_size, new.blocks),
    "must have 12 bytes for each block, and at most 16,384 blocks",
  )

  // The search is slow, so it's done before the change, which other writers wait for. It copies
  // what it finds, so it doesn't matter if a source is withdrawn meanwhile.
  search = database.read(
    request,
    state => Frozen.of(reuse.search(state, description, [new.name] + new.related)),
  )
  database.write(request, caller.user, (state, tx) => {
    id = tx.new_id()
    rebuild.begin(edit state, id, Revision(declared, search.found(), tx.now), search.draft)
    http.json_of(201, views.in_full(state, id))
  })
}

fn upload(caller: Electrician, edit out: http.Stream, request: Request, id: Str, offset: Size) {
  length = error.found(database.state().revisions.get(id)).declared.length
  error.check(offset <= length, "the offset is past the file's end")
  out.reduce_body_limit(length - offset)

  // The link can drop at any moment, so each chunk is saved as it arrives, even if the client has
  // gone by then.
  var at = offset
  out.each_chunk(request, chunk => {
    tasks.uncanceled(30s, () => {
      database.change(caller.user, (state, _) => rebuild.receive(edit state, id, at, chunk))
    })

    at += chunk.size
  })

  out.send(http.json_of(200, views.summary(database.state(), id)))
}

// The route by which the station declares a file, which makes a revision or carries on with one.
import error
import json { Json }
import server/http { Request, Response }
import server/verbs { Verbs }
import ./access { Electrician }
import ./blocks { BlockSize, Description }
import ./health
import ./ledger { Offset }
import ./names { FileName, NewFileName }
import ./reuse
import ./revision { Declaration, Sha256Hex }
import ./state { database, State }
import ./views

pub fn add_routes(edit router: http.Router<Text>) {
  // Its search may have to read many whole files.
  limits = http.Options { cpu: 10s, memory: 1 << 30, max_body: 512 << 10, time_limit: 5m }
  router.with(limits, heavy => heavy.write("POST /revisions", declare_file))
}

type RelatedNames = List<FileName> where it.size <= 8

data NewRevision is Json {
  name: NewFileName,
  length: Offset,
  sha256: Sha256Hex,
  block_size: BlockSize,
  blocks: List<u8>,
  related: RelatedNames = [],
}

fn declare_file(caller: Electrician, request: Request, new: NewRevision) -> Response {
  declared = Declaration { name: new.name, length: new.length, sha256: new.sha256 }
  description = error.check_field(
    "blocks",
    Description.unpack(new.length, new.block_size, new.blocks),
    "must have 12 bytes for each block, and at most 16,384 blocks",
  )

  related = [new.name] + new.related
  loop {
    if search_and_save(caller, request, declared, description, related) is some(reply) {
      return reply
    }
  }
}

const precondition_failed = 412

// Returns the reply, or none if the search went out of date before it could be saved.
fn search_and_save(
  caller: Electrician,
  request: Request,
  declared: Declaration,
  description: Description,
  related: List<FileName>,
) -> Response? {
  // The search is slow, so it's done before the change, which other writers wait for. It copies
  // what it finds, so it doesn't matter if a source is withdrawn meanwhile.
  (left_out, search) = database.read(request, state => {
    itself = id_to_search_again_for(state, declared)
    (itself, Frozen.of(reuse.search(state, description, related, itself)))
  })

  reply = health.write_change(request, caller.user, (state, tx) => {
    carried_on = id_to_carry_on_with(state, declared)

    // The revision that was left out has just failed, or is no longer the newest. Another one
    // mustn't ask for the bytes that it holds. The store lets a request write again only if it has
    // rolled back and given a 4xx.
    if left_out is not none and carried_on != left_out {
      tx.rollback()
      return http.empty(precondition_failed)
    }

    if carried_on is some(id) {
      reuse.carry_on_with(edit state, id, search)
      return http.json_of(200, views.in_full(state, id))
    }

    id = tx.new_id()
    reuse.begin_with(edit state, id, declared, search, tx.now)
    http.json_of(201, views.in_full(state, id))
  })

  if reply.status == precondition_failed { none } else { reply }
}

// A client that lost the reply declares the file again, and should carry on with the same revision.
// Only the name's newest counts, so going back to older contents makes a new revision.
fn id_to_carry_on_with(state: State, declared: Declaration) -> Text? {
  (id, newest) = try state.revisions
    .all_with_key(it => it.name, declared.name)
    .reversed()
    .limit(1)
    .to_list()
    .first()
  if newest.declared == declared and newest.status is not :failed { id } else { none }
}

fn id_to_search_again_for(state: State, declared: Declaration) -> Text? {
  id = try id_to_carry_on_with(state, declared)
  if state.revisions.get(id)?.status == :receiving { id } else { none }
}

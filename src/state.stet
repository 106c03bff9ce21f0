// The stored data, and the rules that every change to it has to pass.
import server/saved_state { Tx }
import server/store
import ./access { headquarters_role, station_role }
import ./contact { Contact }
import ./piece { held_bytes, Pieces }
import ./revision { Revision }
import ./validity { is_timetable, is_valid, keeps_uploads, leaves_afresh_bytes_to_uploads }
import ./withdrawal_note { Withdrawals }

// Both indexes list revisions by id, which is the order in which they were declared.
pub data RevisionIndexes { name: store.Index<Text>, status: store.Index<Text> }

pub RevisionIndexes is store.Indexes<Text, Revision> {
  fn add_keys(edit self, _id: Text, revision: Revision) {
    @name.add(revision.declared.name)
    @status.add(revision.status.name)
  }
}

// What's still stored of a withdrawn revision: how many bytes, and the offset that they start from.
pub data Leftover { bytes: Int, from: Int, clear_at: Moment }

pub data LeftoverIndexes { due: store.Due }

pub LeftoverIndexes is store.Indexes<Text, Leftover> {
  fn add_keys(edit self, _id: Text, leftover: Leftover) { @due.add(leftover.clear_at) }
}

pub data UrgentMark { by: Text, at: Moment }

pub type State {
  pub revisions: store.Table<Text, Revision, store.InMemory, RevisionIndexes> = store.Table(),
  // They're saved in the same change as the ledger that counts them.
  pub pieces: Pieces = store.Table(),
  // By the withdrawn revision's id.
  pub leftovers: store.Table<Text, Leftover, store.InMemory, LeftoverIndexes> = store.Table(),
  // By when they start.
  pub contacts: store.Table<Moment, Contact> = store.Table(),
  // By file name, so a mark covers revisions that are declared later.
  pub urgent: store.Table<Text, UrgentMark> = store.Table(),
  pub withdrawals: Withdrawals = Withdrawals(),
}

pub State is store.Tables

pub const database = saved_state.Database<State>.new()

fn State.matches_if_released(self, id: Str) -> Bool {
  claim if is_valid(self) { result }

  revision = @revisions.get(id) else return true
  if revision.status is not :released { return true }
  revision.declared.matches(held_bytes(@pieces, id))
}

pub State is saved_state.Stored {
  fn rules(before: State, after: State, edit tx: Tx) {
    // A new table won't compile until it's listed here.
    State { revisions, pieces, leftovers, contacts, urgent, withdrawals } = after

    // This hashes the stored bytes a second time, once for each release.
    releases_match =
      revisions.all_changes(before.revisions, (id, _, _) => after.matches_if_released(id))
    tx.guard_rule("a released file matches its declaration", releases_match)

    // `get` would copy all of a revision's gaps for each piece.
    releases_are_final = revisions.all_old_rows(before.revisions, it => it.status is not :released)
      and pieces.all_changes(
        before.pieces,
        ((id, _), _, _) => before.revisions.read(id, it => it.status) != :released,
      )
    kept_releases_are_final = tx.keeps_rule("a released file never changes", releases_are_final)
    proved require kept_releases_are_final

    declarations_are_final = revisions.all_changes(before.revisions, (_, was, now) => {
      was is none or now is none or was?.declared == now?.declared
    })

    kept_declarations_are_final =
      tx.keeps_rule("a declaration never changes", declarations_are_final)
    proved require kept_declarations_are_final

    uploads_are_kept = pieces.all_changes(before.pieces, ((id, _), old_piece, _) => {
      old_piece?.is_reused != false or not revisions.has(id)
    })

    kept_uploads =
      tx.keeps_rule("uploaded bytes are kept for as long as their revision", uploads_are_kept)
    proved require kept_uploads

    bytes_add_up = pieces.total_change(before.pieces, it => it.size())
      == revisions.total_change(
        before.revisions,
        it => it.ledger.reused_bytes() + it.ledger.uploaded_bytes,
      ) + leftovers.total_change(before.leftovers, it => it.bytes)
    tx.guard_rule("the stored bytes add up to the reused and uploaded ones", bytes_add_up)

    removals_were_asked_for = revisions.all_changes(
      before.revisions,
      (id, _, now) => now is not none or withdrawals.has(id),
    )
    kept_revisions =
      tx.keeps_rule("a revision goes only when the station withdraws it", removals_were_asked_for)
    proved require kept_revisions

    sent_by_station = revisions.all_changes(before.revisions, (_, _, _) => tx.role == station_role)
      and pieces.all_changes(before.pieces, ((id, _), _, now) => {
        tx.role == station_role or (now is none and before.leftovers.has(id))
      })

    tx.guard_rule("only the station sends files", sent_by_station)

    set_by_station = contacts.all_changes(before.contacts, (_, _, _) => tx.role == station_role)
    tx.guard_rule("only the station sets the timetable", set_by_station)

    marked_by_headquarters =
      urgent.all_changes(before.urgent, (_, _, _) => tx.role == headquarters_role)
    tx.guard_rule("only headquarters says what's urgent", marked_by_headquarters)

    // These lines never run, and are proved for every route. Only tests skip the proof.
    if not tx.skips_proof {
      proved require if is_valid(before) { is_valid(after) }
      proved require if is_valid(before) { releases_match }
      proved require if is_valid(before) { keeps_uploads(before, after) }
      proved require leaves_afresh_bytes_to_uploads(before, after)
      proved require if is_timetable(before.contacts) { is_timetable(contacts) }
    }
  }
}

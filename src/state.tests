// These tests break each rule in `State.rules` on purpose. The routes never do, so nothing else
// would notice if a rule were weakened or removed.
import codec
import sha256
import ./ledger { Span }
import ./piece { add_pieces }
import ./rebuild
import ./revision { Declaration }
import ./withdrawal
import ./withdrawal_note { noted_from }

// "done" is released. "open" has "a" reused and "b" uploaded, and lacks "c". "failed" was sent
// the wrong bytes. "gone" was withdrawn, and has one piece left.
fn sample_state() -> State {
  declared = Declaration { name: "abc.txt", length: 3, sha256: codec.hex(sha256.sha256("abc")) }
  var state = State {}
  for id in ["done", "open"] {
    revision = Revision(declared, [Span { start: 0, end: 1 }], Moment.epoch())
    rebuild.begin(edit state, id, revision, "a??")
    rebuild.receive(edit state, id, 1, "b")
  }

  rebuild.receive(edit state, "done", 2, "c")
  rebuild.begin(edit state, "failed", Revision(declared, [], Moment.epoch()), "")
  rebuild.receive(edit state, "failed", 0, "xyz")
  add_pieces(edit state.pieces, "gone", [Span { start: 3, end: 4 }], "x", 3, is_reused: false)
  state.leftovers.put("gone", Leftover { bytes: 1, from: 3, clear_at: Moment.epoch() })
  state
}

// Returns the name of the rule that refuses this edit, or "" if none does.
fn broken_rule(role: Int, make_edit: fn(edit State)) -> Text {
  before = sample_state()
  var after = copy before, tx = saved_state.fake_tx("someone", Moment.epoch(), role)
  make_edit(edit after)
  saved_state.run_rules(before, after, edit tx)
  if tx.broken_rule is some(broken) { "{broken.text()}" } else { "" }
}

fn overwrite(edit state: State, id: Str, offset: Size, text: Str, is_reused: Bool) {
  state.pieces.remove((id, offset))
  add_pieces(
    edit state.pieces,
    id,
    [Span { start: offset, end: offset + text.size }],
    text,
    offset,
    is_reused,
  )
}

test "a released file matches its declaration" {
  expect broken_rule(station_role, state => rebuild.receive(edit state, "open", 2, "c")) == ""
  broken = broken_rule(station_role, state => {
    rebuild.receive(edit state, "open", 2, "c")
    overwrite(edit state, "open", 2, "x", false)
  })

  expect broken == "a released file matches its declaration"
}

test "a released file never changes" {
  rule = "a released file never changes"
  expect broken_rule(station_role, state => state.revisions.remove("done")) == rule
  expect broken_rule(station_role, state => overwrite(edit state, "done", 0, "x", true)) == rule
}

test "a declaration never changes" {
  broken = broken_rule(station_role, state => {
    declared = Declaration { name: "abc.txt", length: 3, sha256: codec.hex(sha256.sha256("abd")) }
    var revision = Revision(declared, [Span { start: 0, end: 1 }], Moment.epoch())
    _ = revision.accept(Span { start: 1, end: 2 })
    state.revisions.put("open", revision)
  })

  expect broken == "a declaration never changes"
}

fn withdraw(edit state: State, id: Str) {
  state.withdrawals = noted_from("DELETE", "/revisions/{id}")
  withdrawal.remove_revision(edit state, id, Moment.epoch())
}

test "uploaded bytes are kept for as long as their revision" {
  rule = "uploaded bytes are kept for as long as their revision"
  expect broken_rule(station_role, state => state.pieces.remove(("open", 1))) == rule
  expect broken_rule(station_role, state => overwrite(edit state, "open", 1, "x", false)) == rule
  expect broken_rule(station_role, state => withdraw(edit state, "open")) == ""
}

fn remove(edit state: State, id: Str) {
  state.revisions.remove(id)
  _ = state.pieces.remove_range(:under(id))
}

test "a revision goes only when the station withdraws it" {
  rule = "a revision goes only when the station withdraws it"
  expect broken_rule(station_role, state => remove(edit state, each("open", "failed"))) == rule
  expect broken_rule(station_role, state => withdraw(edit state, "failed")) == ""
  broken = broken_rule(station_role, state => {
    withdraw(edit state, "failed")
    remove(edit state, "open")
  })

  expect broken == rule
}

test "the stored bytes add up to the reused and uploaded ones" {
  rule = "the stored bytes add up to the reused and uploaded ones"
  expect broken_rule(station_role, state => state.pieces.remove(("open", 0))) == rule
  expect broken_rule(station_role, state => state.revisions.remove("open")) == rule
}

test "only the station sends files" {
  broken = broken_rule(headquarters_role, state => rebuild.receive(edit state, "open", 2, "c"))
  expect broken == "only the station sends files"
}

test "anyone may clear a withdrawn revision's pieces, but not add to them or forget them" {
  nobody = 0
  expect broken_rule(nobody, it => withdrawal.clear_leftover(edit it, "gone")) == ""
  expect broken_rule(nobody, it => it.leftovers.remove("gone"))
    == "the stored bytes add up to the reused and uploaded ones"
  expect broken_rule(nobody, it => overwrite(edit it, "gone", 3, "y", false))
    == "only the station sends files"
}

test "clearing a revision's leftovers removes each of its pieces, and no other" {
  count = each(0, 1, 5_000, 5_001, 10_001)
  var state = sample_state()
  others = state.pieces.all().keys()
  declared = Declaration { name: "abc.txt", length: count + 1, sha256: "0".repeat(64) }
  rebuild.begin(edit state, "many", Revision(declared, [], Moment.epoch()), "")
  for at in 0..count { rebuild.receive(edit state, "many", at, "x") }

  withdraw(edit state, "many")
  while state.leftovers.has("many") { withdrawal.clear_leftover(edit state, "many") }
  expect state.pieces.all().keys() == others
}

test "only the station sets the timetable" {
  contact = Contact { starts_at: Moment.epoch(), seconds: 60, bytes_per_second: 300 }
  expect broken_rule(station_role, state => state.contacts.put(Moment.epoch(), contact)) == ""
  expect broken_rule(headquarters_role, state => state.contacts.put(Moment.epoch(), contact))
    == "only the station sets the timetable"
}

test "only headquarters says what's urgent" {
  mark = UrgentMark { by: "someone", at: Moment.epoch() }
  expect broken_rule(headquarters_role, state => state.urgent.put("abc.txt", mark)) == ""
  expect broken_rule(station_role, state => state.urgent.put("abc.txt", mark))
    == "only headquarters says what's urgent"
}

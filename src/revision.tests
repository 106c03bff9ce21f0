const abc = Declaration {
  name: "abc.txt",
  length: 3,
  sha256: "ba7816bf8f01cfea414140de5dae2223b00361a396177a9cb410ff61f20015ad",
}

const first_byte = Span { start: 0, end: 1 }

fn completed(declared: Declaration, reused: [Span]) -> Revision {
  var revision = Revision(declared, reused, Moment.epoch())
  expect not revision.is_ready_to_check()
  _ = revision.accept(Span { start: 0, end: declared.length })
  revision
}

test "a file that matches is released, and takes no more bytes" {
  var revision = completed(abc, [first_byte])
  revision.check("abc")
  expect revision.status is :released and not revision.is_ready_to_check()
  expect revision.accept(first_byte).is_empty()
}

test "the right checksum with the wrong length isn't released" {
  var revision = completed(Declaration { ..abc, length: 4 }, [])
  revision.check("abc")
  expect revision.status is :failed
}

test "a mismatch asks for the reused bytes, and a second one is final" {
  var revision = completed(abc, [first_byte])
  revision.check("xbc")
  expect revision.status is :receiving and revision.ledger.missing == [first_byte]
  expect revision.requested_afresh_bytes == 1

  expect revision.accept(first_byte) == [first_byte]
  (rebuilt, status) = each(("abc", Status.released), ("xbc", Status.failed))
  revision.check(rebuilt)
  expect revision.status == status and revision.ledger.uploaded_bytes == 3
}

// An older server could reuse bytes after a mismatch.
test "a revision that was stored with bytes reused after its mismatch keeps them, and no more" {
  stored = Revision { ..Revision(abc, [first_byte], Moment.epoch()), requested_afresh_bytes: 3 }
  var revision = copy stored
  expect revision.reuse([Span { start: 0, end: 3 }]).is_empty() and revision == stored
  _ = revision.accept(Span { start: 1, end: 3 })
  revision.check("abc")
  expect revision.status is :released and revision.ledger.reused == [first_byte]
}

const abc = Declaration {
  name: "abc.txt",
  length: 3,
  sha256: "ba7816bf8f01cfea414140de5dae2223b00361a396177a9cb410ff61f20015ad",
}

const first_byte = Span { start: 0, end: 1 }

fn completed(declared: Declaration, reused: [Span]) -> Revision {
  var revision = Revision(declared, reused, Moment.epoch())
  expect not revision.is_ready_to_check()
  _ = revision.accept(Span { start: 0, end: declared.length })
  revision
}

test "a file that matches is released, and takes no more bytes" {
  var revision = completed(abc, [first_byte])
  revision.check("abc")
  expect revision.status is :released and not revision.is_ready_to_check()
  expect revision.accept(first_byte).is_empty()
}

test "the right checksum with the wrong length isn't released" {
  var revision = completed(Declaration { ..abc, length: 4 }, [])
  revision.check("abc")
  expect revision.status is :failed
}

test "a mismatch asks for the reused bytes, and a second one is final" {
  var revision = completed(abc, [first_byte])
  revision.check("xbc")
  expect revision.status is :receiving and revision.ledger.missing == [first_byte]
  expect revision.requested_afresh_bytes == 1

  expect revision.accept(first_byte) == [first_byte]
  (rebuilt, status) = each(("abc", Status.released), ("xbc", Status.failed))
  revision.check(rebuilt)
  expect revision.status == status and revision.ledger.uploaded_bytes == 3
}

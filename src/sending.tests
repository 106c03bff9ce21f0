// These scenes send packs to the real server.
import server/scenarios { Reply, close, power_loss, start, wait, write_bytes }
import ./clients { declaration, deliver, download, electrician, engineer, send_pack }
import ./main { missing, with_server }
import ./pack { record }

with scenarios

fn lines(numbers: [Int]) -> Text { numbers.map(n => "L{n} > breaker 0{n}\n").join("") }

const hut = lines([1, 2, 3, 4, 5, 6])

// Returns a revision that's missing lines 2, 4 and 6. It has `hut`'s blocks, and `file`'s SHA-256.
pub fn revise_hut(file: Str = hut) -> Text {
  _ = deliver("hut.txt", lines([1, 3, 5]))
  electrician().post("/revisions", declaration("hut.txt", file, hut)).text_at("id")
}

// Returns a record for the line at each of these offsets.
fn records_at(offsets: [Int], file: Str = hut) -> List<u8> {
  offsets.flat_map(at => record(at, file[at..][..16]))
}

const the_pack = records_at([16, 48, 80])

fn uploaded(id: Str) -> Int {
  electrician().get("/revisions/{id}").int_at("uploaded_bytes")
}

fn expect_released(reply: Reply, file: [u8], uploaded_bytes: Int) {
  expect reply.status() == 200 and reply.text_at("status") == "released"
  expect reply.int_at("uploaded_bytes") == uploaded_bytes
  expect reply.int_at("reused_bytes") == file.size - uploaded_bytes
  expect download(reply.text_at("id")).bytes() == file
}

fn expect_bad_pack(reply: Reply, words: Str) {
  expect reply.status() == 400 and reply.text_at("error") == "bad_pack"
  expect reply.text_at("message").contains(words)
}

// Sends the start of a pack that's `size` bytes long, and leaves the link open.
fn begin_pack(id: Str, sent: [u8], size: Int) -> Reply {
  head = [
    "PUT /revisions/{id}/pack HTTP/1.1",
    "host: localhost",
    "authorization: Bearer [REDACTED]",
    "content-length: {size}",
  ]

  write_bytes("link", concat([head.join("\r\n"), "\r\n\r\n", sent]), 1s)
}

test "one pack fills every gap" {
  with_server(() => {
    id = revise_hut()
    done = send_pack(id, the_pack)
    expect_released(done, hut, uploaded_bytes: 48)
    expect send_pack(id, the_pack).body == done.body
    expect clients.upload(id, 0, "").body == done.body
  })
}

test "a pack that's refused, or has no records, stores nothing" {
  with_server(() => {
    id = revise_hut()
    expect send_pack(id, the_pack, engineer()).status() == 403
    expect send_pack("unknown", the_pack).status() == 404
    expect send_pack("unknown", "").status() == 404
    for (header, value, status) in [
      ("content-encoding", "br", 415),
      ("content-encoding", "gzip, gzip", 415),
      ("content-range", "bytes 0-71/72", 400),
    ] {
      expect send_pack(id, the_pack, electrician().with_header(header, value)).status() == status
    }

    expect send_pack(id, "").int_at("missing_bytes") == 48
  })
}

test "the start of a pack is kept when the link drops or goes silent" {
  with_server(() => {
    id = revise_hut()
    _ = begin_pack(id, the_pack[..37], the_pack.size)
    if each(true, false) { close("link") }
    wait(2m)
    power_loss()
    start([])

    expect uploaded(id) == 21
    expect missing(id) == `[{"offset":53,"length":11},{"offset":80,"length":16}]`
    expect_released(send_pack(id, the_pack), hut, uploaded_bytes: 48)
  })
}

test "the records before a bad one are kept, and no others" {
  (body, still_missing) = each(
    (records_at([16]) + record(90, lines([6])), 48),
    (records_at([48, 16, 80]), 16),
    (copy the_pack[..28], 48),
  )
  with_server(() => {
    id = revise_hut()
    expect_bad_pack(send_pack(id, body), "record 2 ")
    expect missing(id)
      == `[{"offset":` + "{still_missing}" + `,"length":16},{"offset":80,"length":16}]`
    expect uploaded(id) == 16
  })
}

test "a bad record is refused at once, though gigabytes would follow" {
  with_server(() => {
    id = revise_hut()
    expect begin_pack(id, records_at([16, 16]), 8 << 30).bytes().contains("record 2 starts before")
    expect uploaded(id) == 16
  })
}

const true_hut = hut.replace("01", "99")

test "a pack that completes the wrong file has the reused bytes requested afresh" {
  with_server(() => {
    id = revise_hut(true_hut)
    rejected = send_pack(id, the_pack)
    expect rejected.status() == 200 and rejected.text_at("status") == "receiving"
    expect rejected.int_at("requested_afresh_bytes") == 48
    expect missing(id)
      == `[{"offset":0,"length":16},{"offset":32,"length":16},{"offset":64,"length":16}]`
    expect_released(send_pack(id, records_at([0, 32, 64], true_hut)), true_hut, uploaded_bytes: 96)
  })
}

test "after a mismatch in the middle of a pack, only its later records count" {
  with_server(() => {
    id = revise_hut(true_hut)
    _ = clients.upload(id, 48, hut[48..])
    expect send_pack(id, records_at([0, 16, 32], true_hut)).int_at("requested_afresh_bytes") == 48
    expect missing(id) == `[{"offset":0,"length":16},{"offset":64,"length":16}]`
  })
}

// Sending packs, gzipped or not, whole or cut off. pack.tests tries their reader by itself.
import gzip
import tasks
import server/scenarios { Reply, close, power_loss, start, wait, write_bytes }
import ./clients {
  declare, deliver, download, electrician, engineer, expect_released, gaps, health_status, lines,
  missing, record, revise_hut, send_pack, six_lines, station_head, three_lines, upload, uploaded,
  with_server, withdraw,
}

with scenarios

// Returns a record for the line at each of these offsets.
fn records_at(offsets: [Int], file: Str = six_lines) -> List<u8> {
  offsets.flat_map(at => record(at, file[at..][..16]))
}

const the_pack = records_at([16, 48, 80])

type Encoding = identity | gzip

fn encoded(pack: [u8], encoding: Encoding) -> List<u8> {
  if encoding is :gzip { gzip.compress(pack) } else { pack }
}

fn send_as(encoding: Str, id: Str, body: [u8]) -> Reply {
  send_pack(id, body, electrician().with_header("content-encoding", encoding))
}

fn expect_bad_pack(reply: Reply, words: Str) {
  expect reply.status() == 400 and reply.text_at("error") == "bad_pack"
  expect reply.text_at("message").contains(words)
}

// Sends the start of a pack that's `size` bytes long, and leaves the link open.
fn begin_pack(id: Str, sent: [u8], size: Int, encoding: Encoding = :identity) -> Reply {
  head = station_head("PUT /revisions/{id}/pack", size, ["content-encoding: {encoding.name}"])
  write_bytes("link", concat([head, sent]), 1s)
}

test "one pack fills every gap, gzipped or not" {
  encoding = each(Encoding.all)
  name = each("{encoding.name}", encoding.name.upper_ascii())
  with_server(() => {
    id = revise_hut()
    done = send_as(name, id, encoded(the_pack, encoding))
    expect_released(done, six_lines, uploaded_bytes: 48)
    expect send_pack(id, the_pack).body == done.body
    expect upload(id, 0, "").body == done.body
  })
}

test "a pack that's refused, or has no records, stores nothing" {
  with_server(() => {
    id = revise_hut()
    expect send_pack(id, the_pack, engineer()).status() == 403
    expect send_pack("unknown", the_pack).status() == 404
    expect send_pack("unknown", "").status() == 404
    for (header, value, status) in [
      ("content-encoding", "br", 415),
      ("content-encoding", "gzip, gzip", 415),
      ("content-range", "bytes 0-71/72", 400),
    ] {
      expect send_pack(id, the_pack, electrician().with_header(header, value)).status() == status
    }

    expect send_pack(id, "").int_at("missing_bytes") == 48
  })
}

test "the start of a pack is kept when the link drops or goes silent" {
  with_server(() => {
    id = revise_hut()
    _ = begin_pack(id, the_pack[..37], the_pack.size)
    if each(true, false) { close("link") }
    wait(2m)
    power_loss()
    start([])

    expect uploaded(id) == 21
    expect missing(id) == gaps([(53, 11), (80, 16)])
    expect_released(send_as("gzip", id, gzip.compress(the_pack)), six_lines, uploaded_bytes: 48)
  })
}

test "the records before a bad one are kept, and no others" {
  (body, still_missing) = each(
    (records_at([16]) + record(90, lines([6])), 48),
    (records_at([48, 16, 80]), 16),
    (copy the_pack[..28], 48),
  )
  with_server(() => {
    id = revise_hut()
    expect_bad_pack(send_pack(id, body), "record 2 ")
    expect missing(id) == gaps([(still_missing, 16), (80, 16)])
    expect uploaded(id) == 16
  })
}

test "a pack for a released revision changes nothing, but its records have to be good" {
  with_server(() => {
    id = deliver("hut.txt", three_lines)
    expect_released(send_pack(id, record(0, lines([9]))), three_lines, uploaded_bytes: 48)
    expect_bad_pack(send_pack(id, record(40, lines([9]))), "record 1 ")
    expect download(id).body == three_lines
  })
}

test "a bad record is refused at once, though gigabytes would follow" {
  encoding = each(Encoding.all)
  sent = encoded(records_at([16, 16]), encoding)
  with_server(() => {
    id = revise_hut()
    expect begin_pack(id, sent, 8 << 30, encoding).bytes().contains("record 2 starts before")
    expect uploaded(id) == 16
  })
}

// test/packs.py checks against zlib that this is all that can be decoded.
fn decodable(arrived: [u8], encoding: Encoding) -> List<u8> {
  if encoding is :identity { return arrived }
  var decoder = gzip.Decompressor.new(:gzip, 1 << 20)
  decoder.push(arrived)
  decoder.read(1 << 20)
}

test "all that can be decoded is kept when the link drops in the middle of the gzip data" {
  list = List.filled_by(40_000, n => "{n.zero_pad(5)}\n").join("")
  body = gzip.compress(record(0, list))
  kept = decodable(body[..5_000], :gzip).size - 8
  expect 5_000 < kept < list.size
  with_server(() => {
    id = declare("list.txt", list).text_at("id")
    _ = begin_pack(id, body[..5_000], body.size, :gzip)
    if each(true, false) { close("link") }
    wait(2m)

    expect uploaded(id) == kept
    expect missing(id) == gaps([(kept, list.size - kept)])
    expect_released(upload(id, kept, list[kept..]), list, uploaded_bytes: 240_000)
  })
}

test "gzip data that's cut short or corrupt is refused, and what came before is kept" {
  (first, rest) = (gzip.compress(the_pack[..24]), gzip.compress(the_pack[24..]))
  (body, kept) = each(
    (List<u8>(), 0),
    (copy the_pack, 0),
    (copy first[..first.size - 1], 16),
    (concat([first[..first.size - 8], "bad sums", rest]), 16),
    (concat([first, rest[..10], "\u{7}"]), 16),  // That's a kind of block that doesn't exist.
    (concat([first, "junk", rest]), 16),
  )
  with_server(() => {
    id = revise_hut()
    expect_bad_pack(send_as("gzip", id, body), "gzip")
    expect uploaded(id) == kept and health_status() == 200
    expect send_as("gzip", id, gzip.compress("")).int_at("uploaded_bytes") == kept
    expect_released(send_as("gzip", id, first + rest), six_lines, uploaded_bytes: 48)
  })
}

const true_hut = six_lines.replace("01", "99")

test "a pack that completes the wrong file has the reused bytes requested afresh" {
  with_server(() => {
    id = revise_hut(true_hut)
    rejected = send_pack(id, the_pack)
    expect rejected.status() == 200 and rejected.text_at("status") == "receiving"
    expect rejected.int_at("requested_afresh_bytes") == 48
    expect missing(id) == gaps([(0, 16), (32, 16), (64, 16)])
    expect_released(send_pack(id, records_at([0, 32, 64], true_hut)), true_hut, uploaded_bytes: 96)
  })
}

test "after a mismatch in the middle of a pack, only its later records count" {
  with_server(() => {
    id = revise_hut(true_hut)
    _ = upload(id, 48, six_lines[48..])
    expect send_pack(id, records_at([0, 16, 32], true_hut)).int_at("requested_afresh_bytes") == 48
    expect missing(id) == gaps([(0, 16), (64, 16)])
  })
}

// Each range is how far it starts after the last one's end, and its length. Some are bad.
type Skip = Int where -1 <= it <= 20
type Length = Int where 0 <= it <= 40
type Ranges = List<(Skip, Length)> where it.size <= 5
type Cut = Int where 0 <= it <= 60

// Makes a plain upload of what has arrived of each record, as far as the first bad one.
fn upload_plainly(id: Str, arrived: [u8]) {
  var rest = arrived, previous_end = 0
  while rest.be32(0) is some(offset) and rest.be32(4) is some(length) {
    end = Int(offset) + length
    if length == 0 or offset < previous_end or end > six_lines.size { return }
    bytes = rest[8..].first_items(length)
    expect upload(id, offset, bytes).status() == 200
    rest = rest[8 + bytes.size..]
    previous_end = end
  }
}

// Cuts the last `lost` bytes off the pack, and compares it with plain uploads to a twin revision.
fn expect_as_plain_uploads(pack: [u8], encoding: Encoding, lost: Size, file: Str) {
  body = encoded(pack, encoding)
  arrived = body[..max(body.size - lost, 0)]
  with_server(() => {
    id = revise_hut(file)
    twin = declare("twin", file, ["hut.txt"], described: six_lines).text_at("id")

    // This lets a pack complete the file before its last record.
    for it in [id, twin] { _ = upload(it, 50, file[50..]) }
    _ = begin_pack(id, arrived, body.size, encoding)
    close("link")
    upload_plainly(twin, decodable(arrived, encoding))

    (packed, plain) = (engineer().get("/revisions/{id}"), engineer().get("/revisions/{twin}"))
    expect packed.body.cut_text(`"status"`).1 == plain.body.cut_text(`"status"`).1

    // It would fail if a byte had landed at another offset.
    for _ in 0..2 { _ = upload(id, 0, file) }
    expect download(id).body == file
  })
}

test "any pack stores what plain uploads would" (
  ranges: Ranges,
  encoding: Encoding,
  lost: Cut?,
  is_mismatch: Bool,
) {
  set_time_limit(5m)
  file = if is_mismatch { true_hut } else { six_lines }
  padded = file + ".".repeat(300)
  var pack = List<u8>(), end = 0
  for (skip, length) in ranges {
    offset = max(end + skip, 0)
    end = offset + length
    pack += record(offset, padded[offset..end])
  }

  expect_as_plain_uploads(pack, encoding, lost else 0, file)
}

test "a pack that's cut off at any byte stores what plain uploads would" {
  set_time_limit(5m)
  (pack, encoding) = (records_at([16, 48, 64], true_hut), each(Encoding.all))
  expect_as_plain_uploads(pack, encoding, each(0..=encoded(pack, encoding).size), true_hut)
}

test "packs and plain uploads at the same time count each byte once" {
  with_server(() => {
    id = revise_hut()
    statuses = simulate(only: [], () => {
      tasks.all(
        () => send_pack(id, records_at([16, 40])).status(),
        () => send_as("gzip", id, gzip.compress(records_at([24, 80]))).status(),
        () => upload(id, 50, six_lines[50..90]).status(),
      )
    })

    expect statuses == (200, 200, 200)
    expect_released(engineer().get("/revisions/{id}"), six_lines, uploaded_bytes: 48)
  })
}

test "a pack stops when its revision is withdrawn" {
  with_server(() => {
    id = revise_hut()
    _ = begin_pack(id, the_pack[..37], the_pack.size)
    expect withdraw(id).status() == 204
    expect write_bytes("link", the_pack[37..], 1s).bytes().starts_with("HTTP/1.1 404")
  })
}

test "whatever fails, what a pack's reply says was kept is kept" {
  set_time_limit(5m)
  with_server(() => {
    id = revise_hut()
    acknowledged = simulate(() => {
      if send_pack(id, records_at([48, 16])).end is not :status(400) { return 0 }
      if send_as("gzip", id, gzip.compress(the_pack)).end is not :status(200) { return 16 }
      48
    })

    expect uploaded(id) >= acknowledged
    expect_released(send_pack(id, the_pack), six_lines, uploaded_bytes: 48)
  })
}

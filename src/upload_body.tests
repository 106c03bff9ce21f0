// The headers that say what an upload's or a pack's body is: its type, its encoding and its range.
import gzip
import server/scenarios { TestClient, close, write, write_bytes }
import ./clients {
  declare, electrician, engineer, expect_released, gaps, health_status, lines, missing, record,
  send_pack, six_lines, station_head, three_lines, upload, with_server,
}

with scenarios

test "an upload that's compressed, or is for another offset, stores nothing" {
  with_server(() => {
    id = declare("hut.txt", "0123456789").text_at("id")
    path = "/revisions/{id}/bytes/0"
    resuming = electrician().with_header("content-range", "bytes 6-9/10")
    expect resuming.call_with_bytes("PUT", path, "6789").status() == 400
    compressing = electrician().with_header("content-encoding", "gzip")
    expect compressing.call_with_bytes("PUT", path, [0x1f, 0x8b, 8]).status() == 415
    expect missing(id) == `[{"offset":0,"length":10}]`
  })
}

type Digit = Int where 0 <= it <= 9

// The sender always has the right bytes, and its headers say truly what the body is.
test "an upload is stored as its sender meant it, or not at all" (start: Digit, in_path: Digit) {
  (file, encoding) = ("0123456789", each("", "identity", "gzip", "GZIP", "identity, gzip"))
  unit = each("", "bytes", "Bytes")
  offset = if unit == "" or each(true, false) { start } else { in_path }
  is_compressed = encoding.lower_ascii().contains("gzip")
  body = if is_compressed { gzip.compress(file[start..]) } else { copy file[start..].bytes }

  var sender = electrician()
  if encoding != "" { sender = sender.with_header("content-encoding", encoding) }
  if unit != "" {
    sender = sender.with_header("content-range", "{unit} {start}-9/*")
  }

  with_server(() => {
    whole = file + ".".repeat(100)  // This leaves room for a body that compression made longer.
    id = declare("hut.txt", whole).text_at("id")
    is_accepted =
      sender.call_with_bytes("PUT", "/revisions/{id}/bytes/{offset}", body).status() == 200
    expect is_accepted == (offset == start and not is_compressed)
    expect engineer().get("/revisions/{id}").int_at("uploaded_bytes")
      == if is_accepted { 10 - start } else { 0 }
    expect upload(id, 0, whole).text_at("status") == "released"
  })
}

fn sender_of(content_type: Str) -> TestClient {
  electrician().with_header("content-type", content_type)
}

test "a form is refused, and a body of any other type is the file's own bytes" {
  file = lines([1, 2, 3])
  with_server(() => {
    id = declare("hut.txt", file).text_at("id")
    (path, form) = ("/revisions/{id}/bytes", sender_of("multipart/form-data; boundary=b"))
    expect form.call_with_bytes("PUT", "{path}/0", lines([1])).status() == 415
    expect sender_of("Multipart/Mixed").call_with_bytes("PUT", "{path}/0", lines([1])).status()
      == 415
    expect send_pack(id, record(0, lines([1])), form).status() == 415
    expect missing(id) == gaps([(0, 48)]) and health_status() == 200

    expect electrician().put("{path}/0", lines([1]), :form).status() == 200
    expect electrician().put("{path}/16", lines([2]), :text).status() == 200
    untyped = write("link", station_head("PUT {path}/32", 16, headers: []) + lines([3]), 1s)
    expect_released(untyped[0], file, uploaded_bytes: 48)
  })
}

// The sender has the right bytes, and wraps them just when its content-type says that it does.
test "whatever its content-type, a body is stored as its sender meant it, or not at all" {
  (media_type, is_wrapped) = each(
    ("multipart/form-data", true),
    ("multipart/byteranges", true),
    ("multipart/x-unheard-of", true),
    ("application/octet-stream", false),
    ("application/json", false),
    ("application/multipart", false),
    ("multipartite/wiring", false),
    ("not a type", false),
  )
  spelled = each("{media_type}", media_type.upper_ascii())
  sender = sender_of(spelled + each("", " ; boundary=b", `;type="multipart/mixed"`))
  (route, meant) =
    each(("bytes/0", concat([six_lines[..16]])), ("pack", record(0, six_lines[..16])))
  body = if is_wrapped { concat(["--b\r\n\r\n", meant, "\r\n--b--\r\n"]) } else { meant }
  with_server(() => {
    id = declare("hut.txt", six_lines).text_at("id")
    status = sender.call_with_bytes("PUT", "/revisions/{id}/{route}", body).status()
    expect status == if is_wrapped { 415 } else { 200 }
    expect missing(id) == gaps([if is_wrapped { (0, 96) } else { (16, 80) }])
    expect_released(upload(id, 0, six_lines), six_lines, uploaded_bytes: six_lines.size)
  })
}

test "a request with several faults is refused for the first, and stores nothing" {
  two_types: List<Text> = ["content-type: text/plain", "content-type: text/csv"]
  (form, gzipped) = ("content-type: multipart/form-data", "content-encoding: gzip")
  range = "content-range: bytes 16-31/48"
  (line, pack) = (lines([1]), record(0, lines([1])))
  with_server(() => {
    id = declare("hut.txt", three_lines).text_at("id")
    expect status_of_put("{id}/bytes/0", two_types, line) == 400
    expect status_of_put("{id}/pack", two_types, pack) == 400
    expect status_of_put("unknown/bytes/0", [form], line) == 404
    expect status_of_put("{id}/bytes/49", [gzipped], line) == 400
    expect status_of_put("{id}/bytes/0", [range, form], line) == 415
    expect status_of_put("{id}/bytes/0", [range, gzipped], line) == 415
    expect status_of_put("{id}/pack", [range, "content-encoding: br"], pack) == 415
    expect missing(id) == gaps([(0, 48)])
  })
}

// This writes to the link itself, so that a header can be sent twice.
fn status_of_put(under_revisions: Str, headers: List<Text>, body: [u8]) -> Int? {
  head = station_head("PUT /revisions/{under_revisions}", body.size, headers)
  reply = write_bytes("link", concat([head, body]), 1s).bytes()
  close("link")
  reply.split(' ').get(1)?.to_int()
}

test "an encoding's name may be in capitals, and gzip data may end in zeros" {
  with_server(() => {
    id = declare("hut.txt", three_lines).text_at("id")
    padded = gzip.compress(record(0, lines([1]))) + List.filled(8, u8(0))
    first = send_pack(id, padded, electrician().with_header("content-encoding", "gzip"))
    expect first.status() == 200 and first.int_at("uploaded_bytes") == 16
    expect status_of_put("{id}/bytes/16", ["content-encoding: IDENTITY"], lines([2])) == 200

    last = gzip.compress(record(32, lines([3])))
    done = send_pack(id, last, electrician().with_header("content-encoding", "GZIP"))
    expect_released(done, three_lines, uploaded_bytes: 48)
  })
}

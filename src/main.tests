// These tests run the real server on a simulated network, disk and clock.
import gzip
import tasks
import server/access_test { Customer }
import server/request_search
import server/scenarios { Reply, anonymous, close, power_loss, start, wait, write }
import ./clients {
  declaration, declare, deliver, download, electrician, engineer, lines, missing, record, send_pack,
  set_contacts, station_head, ten, upload, with_server,
}

with scenarios

// Each route that's for one side refuses the other, and every route refuses a stranger.
test "each side keeps to its own routes" {
  routes = [
    ("POST", "/revisions", some(engineer())),
    ("PUT", "/revisions/a/bytes/0", some(engineer())),
    ("PUT", "/revisions/a/pack", some(engineer())),
    ("DELETE", "/revisions/a", some(engineer())),
    ("GET", "/files/a", some(electrician())),
    ("GET", "/revisions", none),
    ("GET", "/revisions/a", none),
    ("GET", "/revisions/a/content", some(electrician())),
    ("PUT", "/contacts", some(engineer())),
    ("GET", "/plan", none),
    ("PUT", "/urgent/a", some(electrician())),
    ("DELETE", "/urgent/a", some(electrician())),
    ("GET", "/urgent", none),
  ]

  with_server(() => {
    guesser = anonymous().with_header("authorization", "Bearer [REDACTED]")
    for (method, path, other_side) in routes {
      expect anonymous().call(method, path, "").status() == 401
      expect guesser.call(method, path, "").status() == 401
      if other_side is some(client) { expect client.call(method, path, "").status() == 403 }
    }
  })
}

// Leaves a file that's released, one that's partly reused and on its way, a mark and a timetable.
fn set_up(name: Str) -> Customer {
  released = deliver(name, lines([1, 2]))
  _ = upload(declare(name, lines([1, 3])).text_at("id"), 16, lines([3])[..4])
  _ = send_pack(released, record(0, lines([1])))
  _ = declare("{name}.bak", lines([3]), [name], described: lines([1]))
  _ = engineer().put("/urgent/{name}", "")
  _ = set_contacts([(ten, 40)])
  _ = (download(released), engineer().get("/files/{name}"))

  // These list what each side may use, so a route that's added later has to refuse both.
  Customer {
    people: [engineer(), electrician()],
    refused: [
      (electrician(), "GET /* except /healthz /plan /revisions /revisions/:id /urgent"),
      (electrician(), "POST PUT PATCH DELETE /* except /contacts /revisions/*"),
      (engineer(), "POST PUT PATCH DELETE /* except /urgent/*"),
    ],
  }
}

test "no route serves a side that it isn't listed for" {
  set_time_limit(5m)
  access_test.run(with_server, set_up, [:shared("/*")])
}

test "no run of requests breaks a rule or gets a 500" (seed: request_search.Seed) {
  set_time_limit(5m)
  request_search.run(with_server, seed, set_up)
}

test "a file is sent in parts, across a power cut, and only then downloaded" {
  with_server(() => {
    declared = declare("hut.txt", "0123456789")
    expect declared.status() == 201 and declared.json_at("missing") == `[{"offset":0,"length":10}]`
    id = declared.text_at("id")
    expect upload(id, 3, "3456").int_at("missing_bytes") == 6
    power_loss()
    start([])

    expect missing(id) == `[{"offset":0,"length":3},{"offset":7,"length":3}]`
    expect download(id).status() == 409
    done = upload(id, 0, "012????789")  // The bytes that have already arrived are left alone.
    expect done.text_at("status") == "released" and done.int_at("uploaded_bytes") == 10

    // A client that missed that reply sends again, which changes nothing.
    expect upload(id, 7, "???").body == done.body
    expect download(id).body == "0123456789"
    expect download(id).header("etag") == "\"{done.text_at("sha256")}\""
  })
}

test "the start of an upload is kept when the link drops" {
  with_server(() => {
    id = declare("hut.txt", "0123456789").text_at("id")
    head = "PUT /revisions/{id}/bytes/0 HTTP/1.1\r\nhost: localhost\r\ncontent-length: 10\r\n"
    token = "authorization: Bearer [REDACTED]\r\n"
    _ = write("link", "{head}{token}\r\n0123", 0s)
    if each(true, false) { close("link") }  // A link that fades out doesn't close the connection.
    wait(2m)
    expect missing(id) == `[{"offset":4,"length":6}]`
  })
}

test "a file that doesn't match its declaration isn't released" {
  with_server(() => {
    id = declare("hut.txt", "right").text_at("id")
    expect upload(id, 0, "wrong").text_at("status") == "failed"
    expect download(id).status() == 409
  })
}

test "an upload that doesn't fit the file stores nothing" {
  with_server(() => {
    id = declare("hut.txt", "01234").text_at("id")
    expect upload(id, 3, "345").status() == 413
    expect upload(id, 5, "5").status() == 413
    expect upload(id, 6, "6").status() == 400
    expect upload(id, -1, "0").status() == 404
    expect upload("unknown", 0, "0").status() == 404
    expect missing(id) == `[{"offset":0,"length":5}]`
  })
}

test "an upload that's compressed, or is for another offset, stores nothing" {
  with_server(() => {
    id = declare("hut.txt", "0123456789").text_at("id")
    path = "/revisions/{id}/bytes/0"
    resuming = electrician().with_header("content-range", "bytes 6-9/10")
    expect resuming.call_with_bytes("PUT", path, "6789").status() == 400
    compressing = electrician().with_header("content-encoding", "gzip")
    expect compressing.call_with_bytes("PUT", path, [0x1f, 0x8b, 8]).status() == 415
    expect missing(id) == `[{"offset":0,"length":10}]`
  })
}

type Digit = Int where 0 <= it <= 9

// The sender always has the right bytes, and its headers say truly what the body is.
test "an upload is stored as its sender meant it, or not at all" (start: Digit, in_path: Digit) {
  (file, encoding) = ("0123456789", each("", "identity", "gzip", "GZIP", "identity, gzip"))
  unit = each("", "bytes", "Bytes")
  offset = if unit == "" or each(true, false) { start } else { in_path }
  is_compressed = encoding.lower_ascii().contains("gzip")
  body = if is_compressed { gzip.compress(file[start..]) } else { copy file[start..].bytes }

  var sender = electrician()
  if encoding != "" { sender = sender.with_header("content-encoding", encoding) }
  if unit != "" {
    sender = sender.with_header("content-range", "{unit} {start}-9/*")
  }

  with_server(() => {
    whole = file + ".".repeat(100)  // This leaves room for a body that compression made longer.
    id = declare("hut.txt", whole).text_at("id")
    is_accepted =
      sender.call_with_bytes("PUT", "/revisions/{id}/bytes/{offset}", body).status() == 200
    expect is_accepted == (offset == start and not is_compressed)
    expect engineer().get("/revisions/{id}").int_at("uploaded_bytes")
      == if is_accepted { 10 - start } else { 0 }
    expect upload(id, 0, whole).text_at("status") == "released"
  })
}

test "uploads that overlap at the same time count each byte once" {
  with_server(() => {
    file = lines([1, 2])
    id = declare("hut.txt", file).text_at("id")
    replies =
      simulate(only: [], () => tasks.map_index(3, i => upload(id, i * 8, file[i * 8..][..16])))
    expect replies.all(reply => reply.status() == 200)
    expect engineer().get("/revisions/{id}").int_at("uploaded_bytes") == 32
    expect download(id).body == file
  })
}

// This runs many times, with a crash, a power cut, a full disk or a failed sync at each write in
// turn, through a declaration, a mismatch and a release.
test "whatever fails, acknowledged bytes are kept and the right file is released" {
  set_time_limit(5m)
  with_server(() => {
    _ = deliver("hut.txt", lines([1]))
    file = lines([2, 3])
    colliding = declaration("hut.txt", file, described: lines([1, 3]))
    acknowledged = simulate(() => {
      declared = electrician().post("/revisions", colliding)
      if declared.end is not :status(201) { return 0 }
      if upload(declared.text_at("id"), 16, lines([3])).end is not :status(200) { return 0 }
      if upload(declared.text_at("id"), 0, lines([2])).end is not :status(200) { return 16 }
      32
    })

    resumed = electrician().post("/revisions", colliding)
    id = resumed.text_at("id")
    expect resumed.int_at("uploaded_bytes") >= acknowledged
    expect (download(id).status() == 200) == (resumed.int_at("uploaded_bytes") == 32)

    _ = upload(id, 16, lines([3]))
    expect upload(id, 0, lines([2])).int_at("uploaded_bytes") == 32
    power_loss()
    start([])
    expect download(id).body == file
    expect engineer().get("/revisions").int_at("revisions.size") == 2
  })
}

table Line | text: Str {
  first    | lines([1])
  second   | lines([2])
  third    | lines([3])
  blank    | "\n"
  note     | "see mast.txt\n"
}

type Lines = List<Line> where it.size <= 6
type Edits = List<(Lines, Bool)> where it.size <= 4

// Each edit is a file's lines, and whether its checksums collide with those of its lines reversed.
test "a client that sends just what the plan says delivers every revision" (edits: Edits) {
  set_time_limit(5m)
  with_server(() => {
    _ = set_contacts([(ten, 45)])
    var files = Map<Text, Text>(), sent = Map<Text, Int>()
    for (edited, collides) in edits {
      file = edited.map(it => it.text).join("")
      described = if collides { edited.reversed().map(it => it.text).join("") } else { file }
      files[declare("hut.txt", file, described: described).text_at("id")] = file
      _ = use_contact(files, edit sent)
    }

    while use_contact(files, edit sent) {}
    for id, file in files {
      counts = engineer().get("/revisions/{id}")
      expect counts.int_at("uploaded_bytes") == sent.get_or_insert(id, 0)
      expect counts.int_at("reused_bytes") + counts.int_at("uploaded_bytes") == file.size
      expect download(id).bytes() == file.bytes
    }
  })
}

// Uploads the next contact's portions, and returns false if it had none.
fn use_contact(files: Map<Text, Text>, edit sent: Map<Text, Int>) -> Bool {
  plan = electrician().get("/plan")
  var cost = 0
  for portion in 0..plan.int_at("contacts.0.portions.size") {
    at = "contacts.0.portions.{portion}"
    (id, offset, length) =
      (plan.text_at("{at}.revision"), plan.int_at("{at}.offset"), plan.int_at("{at}.length"))
    file = files.get(id) else panic("the plan names a revision that wasn't declared")
    expect upload(id, offset, file[offset..offset + length]).status() == 200
    sent.get_or_insert(id, 0) += length
    cost += length + 10
  }

  expect cost <= 45
  cost > 0
}

// Returns the reply to a request whose body takes 20 seconds for every 4 bytes.
fn trickle(request_line: Str, body: Str) -> Reply {
  _ = write(request_line, station_head(request_line, body.size), 0s)
  var rest = body
  while rest.size > 4 {
    _ = write(request_line, rest[..4], 0s)
    rest = rest[4..]
    wait(20s)
  }

  replies = write(request_line, rest, 1s)
  expect replies.size == 1
  replies[0]
}

test "a request may take many minutes, so long as its bytes keep coming" {
  with_server(() => {
    file = lines([1]).repeat(10)
    declared = trickle("POST /revisions", declaration("hut.txt", file))
    expect declared.status() == 201
    id = declared.text_at("id")
    expect trickle("PUT /revisions/{id}/bytes/0", file).status() == 200
    expect download(id).body == file
  })
}

// The server as a whole: who may use each route, and deliveries from start to finish. AGENTS.md has
// a map of the other tests.
import server/access_test { Customer }
import server/request_search
import server/scenarios { Reply, anonymous, power_loss, start, wait, write }
import ./clients {
  declaration, declare, deliver, download, electrician, engineer, lines, record, send_pack,
  set_contacts, station_head, ten, upload, with_server,
}

with scenarios

// ## Every route

// Each route that's for one side refuses the other, and every route refuses a stranger.
test "each side keeps to its own routes" {
  routes = [
    ("POST", "/revisions", some(engineer())),
    ("PUT", "/revisions/a/bytes/0", some(engineer())),
    ("PUT", "/revisions/a/pack", some(engineer())),
    ("DELETE", "/revisions/a", some(engineer())),
    ("GET", "/files/a", some(electrician())),
    ("GET", "/revisions", none),
    ("GET", "/revisions/a", none),
    ("GET", "/revisions/a/content", some(electrician())),
    ("PUT", "/contacts", some(engineer())),
    ("GET", "/plan", none),
    ("PUT", "/urgent/a", some(electrician())),
    ("DELETE", "/urgent/a", some(electrician())),
    ("GET", "/urgent", none),
  ]

  with_server(() => {
    guesser = anonymous().with_header("authorization", "Bearer [REDACTED]")
    for (method, path, other_side) in routes {
      expect anonymous().call(method, path, "").status() == 401
      expect guesser.call(method, path, "").status() == 401
      if other_side is some(client) { expect client.call(method, path, "").status() == 403 }
    }
  })
}

// Leaves a file that's released, one that's partly reused and on its way, a mark and a timetable.
fn set_up(name: Str) -> Customer {
  released = deliver(name, lines([1, 2]))
  _ = upload(declare(name, lines([1, 3])).text_at("id"), 16, lines([3])[..4])
  _ = send_pack(released, record(0, lines([1])))
  _ = declare("{name}.bak", lines([3]), [name], described: lines([1]))
  _ = engineer().put("/urgent/{name}", "")
  _ = set_contacts([(ten, 40)])
  _ = (download(released), engineer().get("/files/{name}"))

  // These list what each side may use, so a route that's added later has to refuse both.
  Customer {
    people: [engineer(), electrician()],
    refused: [
      (electrician(), "GET /* except /healthz /plan /revisions /revisions/:id /urgent"),
      (electrician(), "POST PUT PATCH DELETE /* except /contacts /revisions/*"),
      (engineer(), "POST PUT PATCH DELETE /* except /urgent/*"),
    ],
  }
}

test "no route serves a side that it isn't listed for" {
  set_time_limit(5m)
  access_test.run(with_server, set_up, [:shared("/*")])
}

test "no run of requests breaks a rule or gets a 500" (seed: request_search.Seed) {
  set_time_limit(5m)
  request_search.run(with_server, seed, set_up)
}

// ## Whole deliveries

// This runs many times, with a crash, a power cut, a full disk or a failed sync at each write in
// turn, through a declaration, a mismatch and a release.
test "whatever fails, acknowledged bytes are kept and the right file is released" {
  set_time_limit(5m)
  with_server(() => {
    _ = deliver("hut.txt", lines([1]))
    file = lines([2, 3])
    colliding = declaration("hut.txt", file, described: lines([1, 3]))
    acknowledged = simulate(() => {
      declared = electrician().post("/revisions", colliding)
      if declared.end is not :status(201) { return 0 }
      if upload(declared.text_at("id"), 16, lines([3])).end is not :status(200) { return 0 }
      if upload(declared.text_at("id"), 0, lines([2])).end is not :status(200) { return 16 }
      32
    })

    resumed = electrician().post("/revisions", colliding)
    id = resumed.text_at("id")
    expect resumed.int_at("uploaded_bytes") >= acknowledged
    expect (download(id).status() == 200) == (resumed.int_at("uploaded_bytes") == 32)

    _ = upload(id, 16, lines([3]))
    expect upload(id, 0, lines([2])).int_at("uploaded_bytes") == 32
    power_loss()
    start([])
    expect download(id).body == file
    expect engineer().get("/revisions").int_at("revisions.size") == 2
  })
}

table Line | text: Str {
  first    | lines([1])
  second   | lines([2])
  third    | lines([3])
  blank    | "\n"
  note     | "see mast.txt\n"
}

type Lines = List<Line> where it.size <= 6
type Edits = List<(Lines, Bool)> where it.size <= 4

// Each edit is a file's lines, and whether its checksums collide with those of its lines reversed.
test "a client that sends just what the plan says delivers every revision" (edits: Edits) {
  set_time_limit(5m)
  with_server(() => {
    _ = set_contacts([(ten, 45)])
    var files = Map<Text, Text>(), sent = Map<Text, Int>()
    for (edited, collides) in edits {
      file = edited.map(it => it.text).join("")
      described = if collides { edited.reversed().map(it => it.text).join("") } else { file }
      files[declare("hut.txt", file, described: described).text_at("id")] = file
      _ = use_contact(files, edit sent)
    }

    while use_contact(files, edit sent) {}
    for id, file in files {
      counts = engineer().get("/revisions/{id}")
      expect counts.int_at("uploaded_bytes") == sent.get_or_insert(id, 0)
      expect counts.int_at("reused_bytes") + counts.int_at("uploaded_bytes") == file.size
      expect download(id).bytes() == file.bytes
    }
  })
}

// Uploads the next contact's portions, and returns false if it had none.
fn use_contact(files: Map<Text, Text>, edit sent: Map<Text, Int>) -> Bool {
  plan = electrician().get("/plan")
  var cost = 0
  for portion in 0..plan.int_at("contacts.0.portions.size") {
    at = "contacts.0.portions.{portion}"
    (id, offset, length) =
      (plan.text_at("{at}.revision"), plan.int_at("{at}.offset"), plan.int_at("{at}.length"))
    file = files.get(id) else panic("the plan names a revision that wasn't declared")
    expect upload(id, offset, file[offset..offset + length]).status() == 200
    sent.get_or_insert(id, 0) += length
    cost += length + 10
  }

  expect cost <= 45
  cost > 0
}

// Returns the reply to a request whose body takes 20 seconds for every 4 bytes.
fn trickle(request_line: Str, body: Str) -> Reply {
  _ = write(request_line, station_head(request_line, body.size), 0s)
  var rest = body
  while rest.size > 4 {
    _ = write(request_line, rest[..4], 0s)
    rest = rest[4..]
    wait(20s)
  }

  replies = write(request_line, rest, 1s)
  expect replies.size == 1
  replies[0]
}

test "a request may take many minutes, so long as its bytes keep coming" {
  with_server(() => {
    file = lines([1]).repeat(10)
    declared = trickle("POST /revisions", declaration("hut.txt", file))
    expect declared.status() == 201
    id = declared.text_at("id")
    expect trickle("PUT /revisions/{id}/bytes/0", file).status() == 200
    expect download(id).body == file
  })
}

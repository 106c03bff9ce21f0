// These tests run the real server on a simulated network, disk and clock.
import server/scenarios { anonymous, close, power_loss, start, wait, write }
import ./clients { declare, download, electrician, engineer, upload }

with scenarios

fn with_server(scene: fn()) {
  scenarios.run(main, settings: clients.tokens.map(it => it[..]), scene)
}

test "an urgent mark lasts until headquarters clears it" {
  with_server(() => {
    for _ in 0..2 {
      expect engineer().put("/urgent/panel%207.dxf", "").status() == 204
    }

    power_loss()
    start([])
    listed = electrician().get("/urgent")
    expect listed.int_at("urgent.size") == 1
    expect listed.text_at("urgent.0.name") == "panel 7.dxf"
      and listed.text_at("urgent.0.by") == "hugo"

    expect engineer().delete("/urgent/panel%207.dxf").status() == 204
    expect electrician().get("/urgent").int_at("urgent.size") == 0
  })
}

// Each route that's for one side refuses the other, and every route refuses a stranger.
test "each side keeps to its own routes" {
  routes = [
    ("POST", "/revisions", some(engineer())),
    ("PUT", "/revisions/a/bytes/0", some(engineer())),
    ("GET", "/revisions/a", none),
    ("GET", "/revisions/a/content", some(electrician())),
    ("PUT", "/urgent/a", some(electrician())),
    ("DELETE", "/urgent/a", some(electrician())),
    ("GET", "/urgent", none),
  ]

  with_server(() => {
    guesser = anonymous().with_header("authorization", "Bearer [REDACTED]")
    for (method, path, other_side) in routes {
      expect anonymous().call(method, path, "").status() == 401
      expect guesser.call(method, path, "").status() == 401
      if other_side is some(client) { expect client.call(method, path, "").status() == 403 }
    }
  })
}

fn missing(id: Str) -> Text { electrician().get("/revisions/{id}").json_at("missing") }

test "a file is sent in parts, across a power cut, and only then downloaded" {
  with_server(() => {
    declared = declare("hut.txt", "0123456789")
    expect declared.status() == 201 and declared.json_at("missing") == `[{"offset":0,"length":10}]`
    id = declared.text_at("id")
    expect upload(id, 3, "3456").int_at("missing_bytes") == 6
    power_loss()
    start([])

    expect missing(id) == `[{"offset":0,"length":3},{"offset":7,"length":3}]`
    expect download(id).status() == 409
    done = upload(id, 0, "012????789")  // The bytes that have already arrived are left alone.
    expect done.text_at("status") == "released" and done.int_at("uploaded_bytes") == 10

    // A client that missed that reply sends again, which changes nothing.
    expect upload(id, 7, "???").body == done.body
    expect download(id).body == "0123456789"
    expect download(id).header("etag") == "\"{done.text_at("sha256")}\""
  })
}

test "the start of an upload is kept when the link drops" {
  with_server(() => {
    id = declare("hut.txt", "0123456789").text_at("id")
    head = "PUT /revisions/{id}/bytes/0 HTTP/1.1\r\nhost: localhost\r\ncontent-length: 10\r\n"
    token = "authorization: Bearer [REDACTED]\r\n"
    _ = write("link", "{head}{token}\r\n0123", 0s)
    if each(true, false) { close("link") }  // A link that fades out doesn't close the connection.
    wait(2m)
    expect missing(id) == `[{"offset":4,"length":6}]`
  })
}

test "a file that doesn't match its declaration isn't released" {
  with_server(() => {
    id = declare("hut.txt", "right").text_at("id")
    expect upload(id, 0, "wrong").text_at("status") == "failed"
    expect download(id).status() == 409
  })
}

test "an empty file is released at once" {
  with_server(() => {
    declared = declare("empty.txt", "")
    expect declared.text_at("status") == "released"
    expect download(declared.text_at("id")).status() == 200
  })
}

test "an upload that doesn't fit the file stores nothing" {
  with_server(() => {
    id = declare("hut.txt", "01234").text_at("id")
    expect upload(id, 3, "345").status() == 413
    expect upload(id, 5, "5").status() == 413
    expect upload(id, 6, "6").status() == 400
    expect upload(id, -1, "0").status() == 404
    expect upload("unknown", 0, "0").status() == 404
    expect missing(id) == `[{"offset":0,"length":5}]`
  })
}

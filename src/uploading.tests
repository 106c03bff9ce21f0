// Plain uploads, each of one range. uploading_packs.tests has the packs.
import tasks
import server/scenarios { close, power_loss, start, wait, write }
import ./clients { declare, download, engineer, lines, missing, station_head, upload, with_server }

with scenarios

test "a file is sent in parts, across a power cut, and only then downloaded" {
  with_server(() => {
    declared = declare("hut.txt", "0123456789")
    expect declared.status() == 201 and declared.json_at("missing") == `[{"offset":0,"length":10}]`
    id = declared.text_at("id")
    expect upload(id, 3, "3456").int_at("missing_bytes") == 6
    power_loss()
    start([])

    expect missing(id) == `[{"offset":0,"length":3},{"offset":7,"length":3}]`
    expect download(id).status() == 409
    done = upload(id, 0, "012????789")  // The bytes that have already arrived are left alone.
    expect done.text_at("status") == "released" and done.int_at("uploaded_bytes") == 10

    // A client that missed that reply sends again, which changes nothing.
    expect upload(id, 7, "???").body == done.body
    expect download(id).body == "0123456789"
    expect download(id).header("etag") == "\"{done.text_at("sha256")}\""
  })
}

test "the start of an upload is kept when the link drops" {
  with_server(() => {
    id = declare("hut.txt", "0123456789").text_at("id")
    _ = write("link", station_head("PUT /revisions/{id}/bytes/0", 10, headers: []) + "0123", 0s)
    if each(true, false) { close("link") }  // A link that fades out doesn't close the connection.
    wait(2m)
    expect missing(id) == `[{"offset":4,"length":6}]`
  })
}

test "a file that doesn't match its declaration isn't released" {
  with_server(() => {
    id = declare("hut.txt", "right").text_at("id")
    expect upload(id, 0, "wrong").text_at("status") == "failed"
    expect download(id).status() == 409
  })
}

test "an upload that doesn't fit the file stores nothing" {
  with_server(() => {
    id = declare("hut.txt", "01234").text_at("id")
    expect upload(id, 3, "345").status() == 413
    expect upload(id, 5, "5").status() == 413
    expect upload(id, 6, "6").status() == 400
    expect upload(id, -1, "0").status() == 404
    expect upload("unknown", 0, "0").status() == 404
    expect missing(id) == `[{"offset":0,"length":5}]`
  })
}

test "uploads that overlap at the same time count each byte once" {
  with_server(() => {
    file = lines([1, 2])
    id = declare("hut.txt", file).text_at("id")
    replies =
      simulate(only: [], () => tasks.map_index(3, i => upload(id, i * 8, file[i * 8..][..16])))
    expect replies.all(reply => reply.status() == 200)
    expect engineer().get("/revisions/{id}").int_at("uploaded_bytes") == 32
    expect download(id).body == file
  })
}

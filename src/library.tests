// Listing revisions, and downloading the released ones.
import server/scenarios { move_clock, power_loss, start }
import ./clients { declare, deliver, engineer, ids_in, lines, three_lines, upload, with_server }

with scenarios

test "a file's name gives its newest released revision" {
  with_server(() => {
    older = declare("hut.txt", lines([1])).text_at("id")
    expect engineer().get("/files/hut.txt").status() == 404
    _ = deliver("hut.txt", lines([2]))
    _ = declare("hut.txt", lines([3]))
    expect upload(older, 0, lines([1])).text_at("status") == "released"
    expect engineer().get("/files/hut.txt").body == lines([2])
  })
}

test "the revision that's declared last is the newest, even if the clock was set back" {
  with_server(() => {
    _ = deliver("hut.txt", lines([1]))
    power_loss()
    move_clock(-2h)
    start([])
    _ = deliver("hut.txt", lines([2]))
    expect engineer().get("/files/hut.txt").body == lines([2])
  })
}

const name_parts: List<Text> = ["", "a", "ä", ".", "..", ";", " ", "%2e", "%2F", "?", "#", "\u{9f}"]

test "headquarters can mark and download a file by any name that it can be declared with" {
  set_time_limit(2m)
  first = each(name_parts)
  with_server(() => {
    for name in name_parts.flat_map(second => name_parts.map(third => first + second + third)) {
      declared = declare(name, "")
      if declared.status() == 400 {
        expect name == ""
          or ";{name};".contains(";.;")
          or ";{name};".contains(";..;")
          or name.contains("\u{9f}")
        continue
      }

      in_path = name.percent_encode()
      expect engineer().put("/urgent/{in_path}", "").status() == 204
      expect engineer().get("/revisions/{declared.text_at("id")}").json_at("urgent") == "true"
      saved_as = engineer().get("/files/{in_path}").header("content-disposition")
      expect saved_as.cut_text("UTF-8''").1?.percent_decode() == name
    }
  })
}

test "revisions are listed newest first, by name, by status and in pages" {
  with_server(() => {
    (first, second) = (deliver("hut.txt", lines([1])), deliver("mast.txt", lines([2])))
    third = declare("hut.txt", lines([3])).text_at("id")
    expect ids_in(engineer().get("/revisions?name=hut.txt")) == [third, first]
    expect ids_in(engineer().get("/revisions?status=released")) == [second, first]
    expect ids_in(engineer().get("/revisions?name=hut.txt&status=released&limit=1")) == [first]

    page = engineer().get("/revisions?limit=2")
    expect ids_in(page) == [third, second]
    expect ids_in(engineer().get("/revisions?from={page.text_at("next")}")) == [first]

    _ = engineer().put("/urgent/hut.txt", "")
    expect engineer().get("/revisions/{third}").json_at("urgent") == "true"
    expect engineer().get("/revisions/{second}").json_at("urgent") == "false"
  })
}

test "a download ignores a range" {
  with_server(() => {
    id = deliver("hut.txt", three_lines)
    for path in ["/files/hut.txt", "/revisions/{id}/content"] {
      reply = engineer().with_header("range", "bytes=16-31").get(path)
      expect reply.status() == 200 and reply.body == three_lines
    }
  })
}

// Declaring a file, and the first search for its blocks. searching_again.tests has the later ones.
import tasks
import server/scenarios { power_loss, start }
import ./clients {
  declaration, declare, deliver, download, electrician, engineer, ids_in, lines, missing, sealed,
  three_lines, upload, with_server,
}

with scenarios

test "a declaration that doesn't describe a file is refused" {
  good = declaration("hut.txt", lines([1]))
  too_many_blocks = List.filled(16 * 16_384 + 1, u8(0))
  cases = [
    ("blocks", declaration("hut.txt", lines([1]), described: "")),
    ("blocks", declaration("hut.txt", lines([1]), described: lines([1, 2]))),
    ("blocks", declaration("hut.txt", too_many_blocks)),
    ("name", declaration("../hut.txt", lines([1]))),
    ("name", declaration("..;hut.txt", lines([1]))),
    ("name", declaration("hut\u{85}.txt", lines([1]))),
    ("length", good.replace(`"length":16`, `"length":-1`)),
    ("length", good.replace(`"length":16`, `"length":67108865`)),
    ("block_size", good.replace(`"block_size":16`, `"block_size":0`)),
    ("sha256", good.replace(`"sha256":"`, `"sha256":"0`)),
  ]

  with_server(() => {
    for (field, body) in cases {
      refused = electrician().post("/revisions", body)
      expect refused.status() == 400 and refused.text_at("field") == field
    }
  })
}

test "an empty file is released at once" {
  with_server(() => {
    declared = declare("empty.txt", "")
    expect declared.text_at("status") == "released"
    expect download(declared.text_at("id")).status() == 200
  })
}

test "declaring a file again carries on with it, unless another has come between" {
  with_server(() => {
    id = declare("hut.txt", lines([1])).text_at("id")
    _ = upload(id, 0, lines([1])[..5])
    again = declare("hut.txt", lines([1]))
    expect again.status() == 200 and again.text_at("id") == id
    expect again.json_at("missing") == `[{"offset":5,"length":11}]`

    _ = upload(id, 0, lines([1]))
    expect declare("hut.txt", lines([1])).text_at("id") == id
    _ = deliver("hut.txt", lines([2]))
    reverted = declare("hut.txt", lines([1]))
    expect reverted.status() == 201 and reverted.text_at("status") == "released"
  })
}

test "a file that's declared twice at the same time is one revision" {
  with_server(() => {
    replies = simulate(only: [], () => tasks.map_index(2, _ => declare("hut.txt", lines([1]))))
    expect replies.map(reply => reply.status()).sorted() == [200, 201]
    expect replies[0].text_at("id") == replies[1].text_at("id")
  })
}

// ## What's reused

test "only the changed block of a revised file is asked for, though the rest has moved" {
  with_server(() => {
    _ = deliver("hut.txt", "rev A\n{lines([1, 2])}end")
    revised = "{lines([2, 3, 1])}end"
    declared = declare("hut.txt", revised)
    expect declared.json_at("missing") == `[{"offset":16,"length":16}]`

    id = declared.text_at("id")
    done = upload(id, 16, lines([3]))
    expect done.int_at("reused_bytes") == 35 and done.int_at("uploaded_bytes") == 16
    expect download(id).body == revised
  })
}

test "records that end in their own CRC-32 are reused, though they all share a rolling checksum" {
  records = List.filled_by(30, i => sealed("breaker {i.zero_pad(4)}"))
  with_server(() => {
    _ = deliver("panel.bin", records.flat_map(it => it))
    revised = concat([sealed("new breaker!"), records[10..].flat_map(it => it)])
    declared = declare("panel.bin", revised)
    expect declared.json_at("missing") == `[{"offset":0,"length":16}]`

    _ = upload(declared.text_at("id"), 0, revised[..16])
    expect download(declared.text_at("id")).bytes() == revised
  })
}

test "another file is searched only if it's named as related" {
  with_server(() => {
    _ = deliver("hut.txt", "-{lines([1])}")
    _ = deliver("mast.txt", "--{lines([2])}")
    expect declare("a.txt", lines([1, 2])).int_at("reused_bytes") == 0
    expect declare("b.txt", lines([1, 2]), ["hut.txt", "unknown"]).int_at("reused_bytes") == 16

    copied = declare("c.txt", lines([1, 2]), ["hut.txt", "mast.txt"])
    expect copied.text_at("status") == "released" and copied.int_at("uploaded_bytes") == 0
    expect download(copied.text_at("id")).body == lines([1, 2])
  })
}

test "a declaration lists at most eight related names" {
  unknown = List.filled_by(8, number => "{number}.txt")
  with_server(() => {
    id = deliver("hut.txt", three_lines)
    expect declare("shed.txt", three_lines, unknown + ["hut.txt"]).status() == 400
    expect ids_in(engineer().get("/revisions")) == [id]

    copied = declare("shed.txt", three_lines, unknown[..7] + ["hut.txt"])
    expect copied.status() == 201 and copied.text_at("status") == "released"
    expect copied.int_at("reused_bytes") == 48
  })
}

test "the 16 newest revisions are searched, and a long history doesn't hide a related file" {
  with_server(() => {
    _ = deliver("mast.txt", lines([3]))
    _ = deliver("hut.txt", lines([1]))
    _ = deliver("hut.txt", lines([2]))
    for number in 0..15 { _ = deliver("hut.txt", "{number}") }

    expect declare("a.txt", lines([1, 2]), ["hut.txt"]).json_at("missing")
      == `[{"offset":0,"length":16}]`
    expect declare("hut.txt", lines([3]), ["mast.txt"]).text_at("status") == "released"
  })
}

test "after a failure, only the damaged block has to cross the link again" {
  with_server(() => {
    file = three_lines
    id = declare("hut.txt", file).text_at("id")
    expect upload(id, 0, file.replace("02", "20")).text_at("status") == "failed"
    expect declare("hut.txt", file).json_at("missing") == `[{"offset":16,"length":16}]`
  })
}

test "a file that's revised again on its way reuses what has arrived" {
  with_server(() => {
    id = declare("hut.txt", three_lines).text_at("id")
    _ = upload(id, 16, lines([2]))
    expect declare("hut.txt", lines([2, 3])).json_at("missing") == `[{"offset":16,"length":16}]`
  })
}

// ## A reused block that was the wrong one

test "when a reused block was the wrong one, the reused blocks are requested afresh" {
  with_server(() => {
    _ = deliver("hut.txt", lines([1, 3]))
    revised = lines([1, 2, 4])
    colliding = declaration("hut.txt", revised, described: three_lines)
    id = electrician().post("/revisions", colliding).text_at("id")
    rejected = upload(id, 16, lines([2]))
    expect rejected.text_at("status") == "receiving" and download(id).status() == 409
    expect rejected.int_at("reused_bytes") == 0 and rejected.int_at("requested_afresh_bytes") == 32
    power_loss()
    start([])

    expect missing(id) == `[{"offset":0,"length":16},{"offset":32,"length":16}]`
    _ = upload(id, 0, lines([1]))
    expect upload(id, 32, lines([4])).int_at("uploaded_bytes") == 48
    expect download(id).body == revised
  })
}

test "a file that's all reused and doesn't match is requested whole" {
  with_server(() => {
    _ = deliver("hut.txt", lines([1]))
    declared = declare("hut.txt", lines([2]), described: lines([1]))
    expect declared.json_at("missing") == `[{"offset":0,"length":16}]`
    expect upload(declared.text_at("id"), 0, lines([2])).text_at("status") == "released"
  })
}

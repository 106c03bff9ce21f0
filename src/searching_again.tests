// Declaring an unfinished file again, so that the server searches for it once more.
import tasks
import server/scenarios { Reply, power_loss, start }
import ./clients {
  declaration, declare, deliver, electrician, engineer, expect_released, four_lines, gaps, ids_in,
  lines, missing, packs_planned, planned, random_bytes, record, send_pack, set_contacts, shown,
  six_lines, three_lines, upload, with_server, withdraw,
}

with scenarios

// Declares three lines and then this file, and uploads the former. Returns the latter's reply.
fn declare_too_early(file: Str) -> Reply {
  first = declare("hut.txt", three_lines).text_at("id")
  second = declare("hut.txt", file)
  expect upload(first, 0, three_lines).text_at("status") == "released"
  second
}

fn expect_receiving(reply: Reply, reused_bytes: Int, still_missing: [(Int, Int)]) {
  expect reply.status() == 200 and reply.text_at("status") == "receiving"
  expect reply.int_at("reused_bytes") == reused_bytes
  expect reply.json_at("missing") == gaps(still_missing)
}

test "declaring a file again reuses what has arrived since" {
  with_server(() => {
    second = declare_too_early(four_lines)
    id = second.text_at("id")
    expect missing(id) == gaps([(0, 64)])

    again = declare("hut.txt", four_lines)
    expect_receiving(again, reused_bytes: 48, [(48, 16)])
    expect again.text_at("id") == id
    expect again.text_at("declared_at") == second.text_at("declared_at")
    power_loss()
    start([])

    expect shown(id).body == again.body
    expect_released(upload(id, 48, lines([4])), four_lines, uploaded_bytes: 16)
    expect ids_in(engineer().get("/revisions")).size == 2
  })
}

test "a file that's all found when it's declared again is released at once" {
  with_server(() => {
    file = lines([3, 1])
    _ = declare_too_early(file)
    again = declare("hut.txt", file)
    expect_released(again, file, uploaded_bytes: 0)
    expect engineer().get("/files/hut.txt").body == file

    once_more = declare("hut.txt", file)
    expect once_more.status() == 200 and once_more.body == again.body
  })
}

test "searching again uses the related names that are given this time" {
  with_server(() => {
    _ = deliver("hut.txt", three_lines)
    first = declare("shed.txt", four_lines)
    expect first.status() == 201 and first.json_at("missing") == gaps([(0, 64)])
    same = declare("shed.txt", four_lines)
    expect same.status() == 200 and same.body == first.body
    expect_receiving(declare("shed.txt", four_lines, ["hut.txt"]), reused_bytes: 48, [(48, 16)])
  })
}

fn declare_shed_with_key(key: Str) -> Reply {
  body = declaration("shed.txt", four_lines, ["hut.txt"])
  electrician().with_header("idempotency-key", key).post("/revisions", body)
}

test "a declaration that repeats its idempotency key gets the first reply again" {
  with_server(() => {
    first = declare_shed_with_key("first-try")
    expect first.status() == 201 and first.json_at("missing") == gaps([(0, 64)])
    _ = deliver("hut.txt", three_lines)

    repeated = declare_shed_with_key("first-try")
    expect repeated.status() == 201 and repeated.body == first.body
    expect_receiving(declare_shed_with_key("second-try"), reused_bytes: 48, [(48, 16)])
  })
}

test "searching again uses the blocks that are given this time, and keeps what was reused" {
  with_server(() => {
    _ = deliver("hut.txt", three_lines)
    expect declare("hut.txt", four_lines, in_blocks_of: 32).json_at("missing") == gaps([(32, 32)])
    finer = declare("hut.txt", four_lines, in_blocks_of: 16)
    expect_receiving(finer, reused_bytes: 48, [(48, 16)])
    expect declare("hut.txt", four_lines, in_blocks_of: 64).body == finer.body
  })
}

test "what's found later leaves both plans, where the revision keeps its place" {
  with_server(() => {
    _ = upload(declare("hut.txt", four_lines).text_at("id"), 48, lines([4]))
    _ = declare("pump.txt", "p".repeat(100))
    _ = deliver("shed.txt", lines([1, 3]))
    again = declare("hut.txt", four_lines, ["shed.txt"])
    expect_receiving(again, reused_bytes: 32, [(16, 16)])
    expect again.int_at("uploaded_bytes") == 16

    _ = set_contacts([("2040-01-01T00:00:00Z", 10)], overhead: 50, rate: 100)
    expect planned() == ["hut.txt 16+16, pump.txt 0+100"]
    expect packs_planned() == (["hut.txt [[16,16]], pump.txt [[0,100]]"], 0)
  })
}

test "what's found in an unfinished revision outlasts its withdrawal" {
  with_server(() => {
    file = lines([1, 2, 4])
    shed = declare("shed.txt", three_lines).text_at("id")
    hut = declare("hut.txt", file, ["shed.txt"]).text_at("id")
    _ = upload(shed, 0, three_lines[..32])
    expect_receiving(declare("hut.txt", file, ["shed.txt"]), reused_bytes: 32, [(32, 16)])

    expect withdraw(shed).status() == 204
    expect_released(send_pack(hut, record(32, lines([4]))), file, uploaded_bytes: 16)
  })
}

test "a refused declaration, or one of older contents, leaves an unfinished revision alone" {
  with_server(() => {
    id = declare_too_early(four_lines).text_at("id")
    expect declare("hut.txt", four_lines, described: three_lines).status() == 400
    expect missing(id) == gaps([(0, 64)])

    proper = declaration("hut.txt", four_lines)
    expect engineer().post("/revisions", proper).status() == 403
    expect missing(id) == gaps([(0, 64)])

    older = declare("hut.txt", three_lines)
    expect older.status() == 201 and older.text_at("status") == "released"
    expect ids_in(engineer().get("/revisions")).size == 3
    expect missing(id) == gaps([(0, 64)])
  })
}

// This is README.md's advice.
test "near copies of one name are declared again in order, and those left over are withdrawn" {
  with_server(() => {
    copies = [three_lines, four_lines, six_lines]
    ids = copies.map(file => declare("hut.txt", file).text_at("id"))
    _ = upload(ids[0], 0, copies[0])
    for i in 1..3 {
      again = declare("hut.txt", copies[i])
      expect again.status() == 201 and withdraw(ids[i]).status() == 204
      added = copies[i].size - copies[i - 1].size
      expect_released(upload(again.text_at("id"), 0, copies[i]), copies[i], uploaded_bytes: added)
    }

    expect electrician().get("/plan").int_at("unscheduled_bytes") == 0
    expect engineer().get("/files/hut.txt").body == six_lines
  })
}

test "searching again looks in 16 revisions besides the revision itself" {
  with_server(() => {
    _ = deliver("hut.txt", lines([1]))
    _ = deliver("hut.txt", lines([2]))
    for number in 0..15 { _ = deliver("hut.txt", "{number}") }
    expect declare("hut.txt", three_lines, in_blocks_of: 48).int_at("reused_bytes") == 0
    expect_receiving(declare("hut.txt", three_lines), reused_bytes: 16, [(0, 16), (32, 16)])
  })
}

test "the revision itself doesn't take one of its name's turns" {
  with_server(() => {
    // The eighth newest of each name is searched, and the ninth isn't.
    for (name, ninth, eighth) in [("hut.txt", 1, 2), ("shed.txt", 3, 4)] {
      _ = (deliver(name, lines([ninth])), deliver(name, lines([eighth])))
      for number in 0..7 { _ = deliver(name, "{number}") }
    }

    expect declare("hut.txt", four_lines, in_blocks_of: 64).int_at("reused_bytes") == 0
    again = declare("hut.txt", four_lines, ["shed.txt"])
    expect_receiving(again, reused_bytes: 32, [(0, 16), (32, 16)])
  })
}

test "a revision's own bytes aren't searched, even if its name is listed as related" {
  with_server(() => {
    file = lines([1, 1])
    _ = upload(declare("hut.txt", file).text_at("id"), 0, lines([1]))
    expect_receiving(declare("hut.txt", file, ["hut.txt"]), reused_bytes: 0, [(16, 16)])
  })
}

test "a block that's partly uploaded has just the rest of it reused" {
  with_server(() => {
    file = lines([3, 1])
    _ = upload(declare_too_early(file).text_at("id"), 5, file[5..20])
    expect_released(declare("hut.txt", file), file, uploaded_bytes: 15)
  })
}

test "a mismatch after searching again asks for what both searches reused, as one range" {
  with_server(() => {
    _ = deliver("hut.txt", lines([1, 9]))
    id = declare("hut.txt", three_lines).text_at("id")
    _ = upload(id, 32, lines([3]))
    for _ in 0..2 {
      rejected = declare("hut.txt", three_lines, described: lines([1, 9, 3]))
      expect_receiving(rejected, reused_bytes: 0, [(0, 32)])
      expect rejected.int_at("requested_afresh_bytes") == 32
    }

    expect_receiving(declare("hut.txt", three_lines), reused_bytes: 0, [(0, 32)])
    expect_released(upload(id, 0, lines([1, 2])), three_lines, uploaded_bytes: 48)
  })
}

fn expect_asked_afresh(reply: Reply, uploaded_bytes: Int, still_missing: [(Int, Int)]) {
  expect_receiving(reply, reused_bytes: 0, still_missing)
  expect reply.int_at("uploaded_bytes") == uploaded_bytes
  expect reply.int_at("requested_afresh_bytes") == 48
}

test "bytes that were asked for afresh stay missing until they're uploaded" {
  with_server(() => {
    _ = deliver("hut.txt", three_lines)
    file = lines([1, 5, 3, 4])
    id = declare("hut.txt", file, described: four_lines).text_at("id")
    expect upload(id, 48, lines([4])).int_at("requested_afresh_bytes") == 48
    expect_asked_afresh(
      declare("hut.txt", file, described: four_lines, in_blocks_of: 32),
      uploaded_bytes: 16,
      [(0, 48)],
    )
    start([])
    expect_asked_afresh(declare("hut.txt", file), uploaded_bytes: 16, [(0, 48)])

    _ = upload(id, 0, lines([1]))
    expect_asked_afresh(declare("hut.txt", file), uploaded_bytes: 32, [(16, 32)])
    expect_released(upload(id, 16, file[16..48]), file, uploaded_bytes: 64)
  })
}

test "after a wrong uploaded byte, only a new revision reuses the rest of the file" {
  original = random_bytes(200_000, seed: 1)
  var file = copy original
  file[100_000] ^= 1
  with_server(() => {
    _ = deliver("list.csv", original)
    id = declare("list.csv", file, in_blocks_of: 1_024).text_at("id")
    expect missing(id) == gaps([(99_328, 1_024)])
    expect upload(id, 99_328, original[99_328..][..1_024]).text_at("status") == "receiving"
    afresh = [(0, 99_328), (100_352, 99_648)]
    expect missing(id) == gaps(afresh)
    expect_receiving(declare("list.csv", file, in_blocks_of: 4_096), reused_bytes: 0, afresh)

    expect withdraw(id).status() == 204
    anew = declare("list.csv", file, in_blocks_of: 1_024)
    expect anew.status() == 201 and anew.json_at("missing") == gaps([(99_328, 1_024)])
    done = upload(anew.text_at("id"), 99_328, file[99_328..][..1_024])
    expect_released(done, file, uploaded_bytes: 1_024)
  })
}

test "a revision that fails or is overtaken during the search is searched for the new one" {
  is_overtaken = each(true, false)
  sender = each(electrician(), electrician().with_header("idempotency-key", "second-try"))
  with_server(() => {
    id = declare("hut.txt", three_lines).text_at("id")
    _ = upload(id, 0, three_lines[..32])
    (again, _) = simulate(only: [], () => {
      tasks.all(
        () => sender.post("/revisions", declaration("hut.txt", three_lines)),
        () => if is_overtaken {
          declare("hut.txt", lines([9]))
        } else {
          upload(id, 32, lines([9]))
        },
      )
    })

    expect again.status() == if again.text_at("id") == id { 200 } else { 201 }
    expect again.json_at("missing") == gaps([(32, 16)])
  })
}

test "a search that overlaps a mismatch doesn't reuse what it asks for afresh" {
  with_server(() => {
    _ = deliver("hut.txt", three_lines)
    file = lines([1, 5, 3, 4])
    id = declare("hut.txt", file, described: four_lines).text_at("id")
    _ = simulate(only: [], () => {
      tasks.all(() => declare("hut.txt", file), () => upload(id, 48, lines([4])))
    })

    expect_asked_afresh(shown(id), uploaded_bytes: 16, [(0, 48)])
  })
}

test "searches and uploads at the same time count each byte once" {
  with_server(() => {
    id = declare_too_early(four_lines).text_at("id")
    replies = simulate(only: [], () => {
      tasks.map_index(3, i => {
        if i == 1 { upload(id, 40, four_lines[40..]) } else { declare("hut.txt", four_lines) }
      })
    })

    expect replies.all(it => it.status() == 200 and it.text_at("id") == id)
    uploaded_bytes = replies[1].int_at("uploaded_bytes")
    expect uploaded_bytes is 16 | 24  // It's 24 if the upload came first.
    expect_released(shown(id), four_lines, uploaded_bytes)
  })
}

test "a search doesn't bring back a revision that's withdrawn at the same time" {
  with_server(() => {
    id = declare_too_early(four_lines).text_at("id")
    (again, withdrawn) = simulate(only: [], () => {
      tasks.all(() => declare("hut.txt", four_lines), () => withdraw(id))
    })

    expect withdrawn.status() == 204 and shown(id).status() == 404
    expect again.status() == if again.text_at("id") == id { 200 } else { 201 }
    expect again.json_at("missing") == gaps([(48, 16)])
  })
}

test "whatever fails, what a search's reply says was reused is kept" {
  set_time_limit(5m)
  with_server(() => {
    id = declare_too_early(four_lines).text_at("id")
    is_acknowledged = simulate(() => declare("hut.txt", four_lines).end is :status(200))
    expect missing(id) == gaps([(48, 16)])
      or (not is_acknowledged and missing(id) == gaps([(0, 64)]))

    _ = upload(id, 48, lines([4]))
    expect_released(declare("hut.txt", four_lines), four_lines, uploaded_bytes: 16)
  })
}

type Line = Int where 1 <= it <= 5
type Lines = List<Line> where it.size <= 3
type Position = Int where 0 <= it <= 64

// A related file arrives, a range is uploaded, and then the file is declared again.
type Round { related: Lines, sent: (Position, Position), has_long_blocks: Bool }
type Rounds = List<Round> where it.size <= 3
type Byte = missing | reused | uploaded

fn fill(edit bytes: [Byte], kind: Byte) {
  for edit byte in bytes {
    if byte is :missing { byte = kind }
  }
}

fn missing_ranges(model: [Byte]) -> List<(Int, Int)> {
  var ranges = List<(Int, Int)>(), offset = 0
  for run in model.chunks_by(it => it) {
    if run[0] is :missing { ranges.push((offset, run.size)) }
    offset += run.size
  }

  ranges
}

fn all_shown_but(id: Str) -> List<Text> {
  ids_in(engineer().get("/revisions")).filter(it => it != id).map(it => shown(it).body)
}

test "searching again agrees with a note on each byte" (numbers: [Line; 4], rounds: Rounds) {
  set_time_limit(5m)
  file = lines(numbers)
  with_server(() => {
    id = declare("hut.txt", file).text_at("id")
    var model = List.filled(64, Byte.missing)
    for index, round in rounds {
      (name, related) = ("{index}.txt", "#" + lines(round.related))
      _ = deliver(name, related)
      (from, to) = (min(round.sent.0, round.sent.1), max(round.sent.0, round.sent.1))
      _ = upload(id, from, file[from..to])
      fill(edit model[from..to], :uploaded)

      (model_before, before, others) = (copy model, shown(id), all_shown_but(id))
      block_size = if round.has_long_blocks { 18 } else { 16 }
      for at in 0..64 by block_size {
        end = min(at + block_size, 64)
        if related.contains(file[at..end]) { fill(edit model[at..end], :reused) }
      }

      again = declare("hut.txt", file, [name], in_blocks_of: block_size)
      expect again.status() == 200 and again.json_at("missing") == gaps(missing_ranges(model))
      expect again.int_at("uploaded_bytes") == model.count(it => it is :uploaded)
      expect again.text_at("status") == if model.has(:missing) { "receiving" } else { "released" }
      expect (again.body == before.body) == (model == model_before)
      expect all_shown_but(id) == others
    }

    expect_released(upload(id, 0, file), file, model.count(it => it is not :reused))
  })
}

// Withdrawing a revision, and clearing its pieces.
import sim
import tasks
import server/scenarios { checkpoint, count_files_containing, main_host, start, wait }
import ./clients {
  declare, deliver, download, electrician, engineer, health_status, ids_in, lines, random_bytes,
  record, send_pack, shown, three_lines, upload, uploaded_by_id, with_server, withdraw,
}
import ./disk { damage }

with scenarios

test "only a revision that isn't released can be withdrawn, and its bytes go with it" {
  with_server(() => {
    released = deliver("hut.txt", lines([1]))
    id = declare("hut.txt", three_lines).text_at("id")
    _ = upload(id, 16, lines([2]))
    expect withdraw(released).status() == 409
    expect withdraw(id).status() == 204

    expect shown(id).status() == 404
    expect upload(id, 32, lines([3])).status() == 404
    expect declare("hut.txt", lines([2])).int_at("reused_bytes") == 0
    expect download(released).body == lines([1])
  })
}

fn expect_listed_as_failed(id: Str) {
  listed = electrician().get("/revisions?status=failed")
  expect ids_in(listed) == [id] and listed.int_at("revisions.0.uploaded_bytes") == 32
  expect health_status() == 200
}

test "a failed revision outlasts the one that mends it, until it's withdrawn itself" {
  with_server(() => {
    file = lines([1, 3])
    failed = declare("hut.txt", file).text_at("id")
    _ = upload(failed, 0, file.replace("03", "99"))
    expect_listed_as_failed(failed)

    again = declare("hut.txt", file)
    expect again.status() == 201
    expect again.int_at("reused_bytes") == 16 and again.int_at("missing_bytes") == 16
    expect_listed_as_failed(failed)
    expect upload(again.text_at("id"), 16, lines([3])).text_at("status") == "released"
    expect_listed_as_failed(failed)
    start([])
    expect_listed_as_failed(failed)

    unrelated = random_bytes(100, seed: 1)
    newest = declare("hut.txt", unrelated).text_at("id")
    _ = upload(newest, 0, unrelated[..40])
    expect withdraw(failed).status() == 204
    expect shown(failed).status() == 404
    expect download(again.text_at("id")).body == file
    left = shown(newest)
    expect left.int_at("uploaded_bytes") == 40 and left.int_at("missing_bytes") == 60
  })
}

// It picks a file's contents, or one of the revisions that have been declared so far.
type Pick = Int where 0 <= it <= 9

type Move = declare(Pick) | upload_some(Pick) | upload_all(Pick) | withdraw(Pick)
type Moves = List<Move> where it.size <= 12

test "a revision and its uploaded bytes stay until it's withdrawn itself" (moves: Moves) {
  set_time_limit(5m)
  with_server(() => {
    files = [lines([1, 2]), lines([1, 3]), lines([4, 4])]
    var ids: List<Text> = [declare("hut.txt", files[1]).text_at("id")]
    var uploaded = uploaded_by_id()
    for move in moves {
      var withdrawn = ""
      match move {
        :declare(n) => ids.push(declare("hut.txt", files[n % 3]).text_at("id"))
        :upload_some(n) => _ = upload(ids[n % ids.size], 0, files[0][..20])
        :upload_all(n) => _ = upload(ids[n % ids.size], 0, files[0])  // The other two files fail.
        :withdraw(n) => {
          withdrawn = ids[n % ids.size]
          _ = withdraw(withdrawn)
        }
      }

      now = uploaded_by_id()
      for id, bytes in uploaded {
        expect id == withdrawn or (now.get(id) is some(kept) and kept >= bytes)
      }

      uploaded = now
    }
  })
}

test "a withdrawal's path is decoded once, as any other is" {
  with_server(() => {
    id = declare("hut.txt", lines([1])).text_at("id")
    escaped = "{Int(id[0]).hex(2)}{id[1..]}"
    for unknown in ["%25{escaped}", "{id};x", "{id}%3Bx", "{id}%3F", "a%20b+c", "%C3%A4"] {
      expect withdraw(unknown).status() == 404
    }

    expect electrician().delete("/%72evisions/%{escaped}?why=mistake").status() == 204
    expect shown(id).status() == 404
  })
}

test "a last upload and a withdrawal can't both succeed" {
  with_server(() => {
    id = declare("hut.txt", lines([1])).text_at("id")
    (sent, withdrawn) = simulate(only: [], () => {
      tasks.all(() => upload(id, 0, lines([1])).status(), () => withdraw(id).status())
    })

    expect (sent, withdrawn, download(id).status()) is (200, 409, 200) | (404, 204, 404)
  })
}

test "withdrawals at the same time each remove their own revision" {
  with_server(() => {
    ids = [lines([1]), lines([2]), lines([3])].map(file => declare("hut.txt", file).text_at("id"))
    statuses = simulate(only: [], () => { tasks.map_index(2, i => withdraw(ids[i]).status()) })

    expect statuses == [204, 204] and ids_in(engineer().get("/revisions")) == [ids[2]]
  })
}

// ## Revisions in very many pieces

// The last piece of each file below, which can be found in the store's files.
const tail = "q7Zk2pW9xV4mB8nRt5Yc"

fn file_of(pieces: Size) -> List<u8> { concat([random_bytes(pieces - 1, seed: 1), tail, "."]) }

// Sends all but the last byte of a file in this many pieces, and returns its revision's id.
fn send_in_pieces(pieces: Size) -> Text {
  (file, last) = (file_of(pieces), pieces - 1)
  id = declare("hut.txt", file).text_at("id")
  for records in List.filled_by(last, at => record(at, file[at..][..1])).chunks(10_000) {
    expect send_pack(id, records.flat_map(it => it)).status() == 200
  }

  expect upload(id, last, tail).int_at("missing_bytes") == 1
  id
}

// The store erases what has been removed within a day.
fn is_tail_erased() -> Bool {
  wait(25h)
  count_files_containing(tail) == 0
}

// The store logs any change that's large enough to hold up the others.
test "however many pieces a revision has, they all go, and no change is a large one" {
  set_time_limit(5m)
  pieces = each(1, 4_999, 5_000, 5_001, 10_000, 17_000)
  with_server(() => {
    (older, id) = (deliver("mast.txt", "older"), send_in_pieces(pieces))
    newer = deliver("shed.txt", "newer")
    expect not is_tail_erased()
    since = checkpoint()
    expect withdraw(id).status() == 204
    expect shown(id).status() == 404
    expect electrician().get("/plan").int_at("unscheduled_bytes") == 0

    expect is_tail_erased() and not since.was_logged("a change edited")
    expect download(older).body == "older" and download(newer).body == "newer"
    expect health_status() == 200
  })
}

test "a revision can be withdrawn when the disk is full" {
  set_time_limit(5m)
  pieces = each(10, 11_000)
  with_server(() => {
    id = send_in_pieces(pieces)
    wait(1m)
    main_host().edit_disk(disk => disk.free_bytes = 0)  // The fault `:full` leaves no reserve.
    expect declare("shed.txt", "newer").status() == 507
    expect withdraw(id).status() == 204
    wait(1m)
    main_host().edit_disk(disk => disk.free_bytes = 1 << 30)
    expect is_tail_erased()
  })
}

test "whatever fails, a withdrawal is all or nothing, and its pieces go in the end" {
  set_time_limit(10m)
  with_server(() => {
    id = send_in_pieces(5_001)
    is_acknowledged = simulate(() => {
      reply = withdraw(id)
      wait(1s)
      reply.end is :status(204)
    })

    if shown(id).status() == 404 {
      expect is_tail_erased()
    } else {
      expect not is_acknowledged and not is_tail_erased()
      expect upload(id, 5_000 + tail.size, ".").text_at("status") == "released"
    }
  })
}

test "a file can be sent again while its withdrawn pieces are being cleared" {
  set_time_limit(5m)
  with_server(() => {
    (id, file) = (send_in_pieces(11_000), file_of(11_000))
    expect withdraw(id).status() == 204
    (again, late, anew) = tasks.all(
      () => withdraw(id).status(),
      () => upload(id, 0, file).status(),
      () => declare("hut.txt", file),
    )
    expect again == 404 and late == 404 and anew.int_at("reused_bytes") == 0
    _ = upload(anew.text_at("id"), 0, file)
    wait(1m)
    expect download(anew.text_at("id")).bytes() == file
  })
}

test "damage that's met in clearing a withdrawn revision makes the server unhealthy" {
  set_time_limit(5m)
  sim.allow_panics(20)  // The store stops each try with a panic.
  with_server(() => {
    id = send_in_pieces(11_000)
    _ = deliver("mast.dxf", random_bytes(20_000, seed: 2))  // A start reads the last row.
    damage(tail, 5)
    expect health_status() == 200 and withdraw(id).status() == 204
    wait(1s)
    expect health_status() == 503
  })
}

import sim
import tasks
import server/scenarios { checkpoint, count_files_containing, main_host, wait }
import ./clients {
  declare, deliver, download, electrician, health_status, random_bytes, record, send_pack, shown,
  upload, with_server, withdraw,
}
import ./disk { damage }

// Only the server can make a Request, so a test gives the parts of one.
pub fn noted_from(method: Str, path: Str) -> Withdrawals {
  var withdrawals = Withdrawals()
  withdrawals.note_line(method, path)
  withdrawals
}

expect noted_from("DELETE", "/revisions/a").has("a")
expect not noted_from(each("GET", "POST", "PUT"), "/revisions/a").has("a")
expect not noted_from("DELETE", each("/revisions/b", "/revisions/a/bytes", "/urgent/a")).has("a")

// The last piece of each file below, which can be found in the store's files.
const tail = "q7Zk2pW9xV4mB8nRt5Yc"

fn file_of(pieces: Size) -> List<u8> { concat([random_bytes(pieces - 1, seed: 1), tail, "."]) }

// Sends all but the last byte of a file in this many pieces, and returns its revision's id.
fn send_in_pieces(pieces: Size) -> Text {
  (file, last) = (file_of(pieces), pieces - 1)
  id = declare("hut.txt", file).text_at("id")
  for records in List.filled_by(last, at => record(at, file[at..][..1])).chunks(10_000) {
    expect send_pack(id, records.flat_map(it => it)).status() == 200
  }

  expect upload(id, last, tail).int_at("missing_bytes") == 1
  id
}

// The store erases what has been removed within a day.
fn is_tail_erased() -> Bool {
  wait(25h)
  count_files_containing(tail) == 0
}

// The store logs any change that's large enough to hold up the others.
test "however many pieces a revision has, they all go, and no change is a large one"
    with scenarios {
  set_time_limit(5m)
  pieces = each(1, 4_999, 5_000, 5_001, 10_000, 17_000)
  with_server(() => {
    (older, id) = (deliver("mast.txt", "older"), send_in_pieces(pieces))
    newer = deliver("shed.txt", "newer")
    expect not is_tail_erased()
    since = checkpoint()
    expect withdraw(id).status() == 204
    expect shown(id).status() == 404
    expect electrician().get("/plan").int_at("unscheduled_bytes") == 0

    expect is_tail_erased() and not since.was_logged("a change edited")
    expect download(older).body == "older" and download(newer).body == "newer"
    expect health_status() == 200
  })
}

test "a revision can be withdrawn when the disk is full" with scenarios {
  set_time_limit(5m)
  pieces = each(10, 11_000)
  with_server(() => {
    id = send_in_pieces(pieces)
    wait(1m)
    main_host().edit_disk(disk => disk.free_bytes = 0)  // The fault `:full` leaves no reserve.
    expect declare("shed.txt", "newer").status() == 507
    expect withdraw(id).status() == 204
    wait(1m)
    main_host().edit_disk(disk => disk.free_bytes = 1 << 30)
    expect is_tail_erased()
  })
}

test "whatever fails, a withdrawal is all or nothing, and its pieces go in the end" with scenarios {
  set_time_limit(10m)
  with_server(() => {
    id = send_in_pieces(5_001)
    is_acknowledged = simulate(() => {
      reply = withdraw(id)
      wait(1s)
      reply.end is :status(204)
    })

    if shown(id).status() == 404 {
      expect is_tail_erased()
    } else {
      expect not is_acknowledged and not is_tail_erased()
      expect upload(id, 5_000 + tail.size, ".").text_at("status") == "released"
    }
  })
}

test "a file can be sent again while its withdrawn pieces are being cleared" with scenarios {
  set_time_limit(5m)
  with_server(() => {
    (id, file) = (send_in_pieces(11_000), file_of(11_000))
    expect withdraw(id).status() == 204
    (again, late, anew) = tasks.all(
      () => withdraw(id).status(),
      () => upload(id, 0, file).status(),
      () => declare("hut.txt", file),
    )
    expect again == 404 and late == 404 and anew.int_at("reused_bytes") == 0
    _ = upload(anew.text_at("id"), 0, file)
    wait(1m)
    expect download(anew.text_at("id")).bytes() == file
  })
}

test "damage that's met in clearing a withdrawn revision makes the server unhealthy"
    with scenarios {
  set_time_limit(5m)
  sim.allow_panics(20)  // The store stops each try with a panic.
  with_server(() => {
    id = send_in_pieces(11_000)
    _ = deliver("mast.dxf", random_bytes(20_000, seed: 2))  // A start reads the last row.
    damage(tail, 5)
    expect health_status() == 200 and withdraw(id).status() == 204
    wait(1s)
    expect health_status() == 503
  })
}

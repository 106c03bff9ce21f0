import sim
import tasks
import server/scenarios { checkpoint, main_host, wait }
import server/scenarios_disk { disk_store_rows }
import ./clients { declare, deliver, download, electrician, health_status, send_pack, upload }
import ./disk { damage, random_bytes }
import ./main { with_server }
import ./pack { record }

// Only the server can make a Request, so a test gives the parts of one.
pub fn noted_from(method: Str, path: Str) -> Withdrawals {
  var withdrawals = Withdrawals()
  withdrawals.note_line(method, path)
  withdrawals
}

expect noted_from("DELETE", "/revisions/a").has("a")
expect not noted_from(each("GET", "POST", "PUT"), "/revisions/a").has("a")
expect not noted_from("DELETE", each("/revisions/b", "/revisions/a/bytes", "/urgent/a")).has("a")

// Sends the start of a file, each byte as a record of its own, and returns its revision's id.
fn send_byte_by_byte(name: Str, count: Size, unsent: Size = 1) -> Text {
  file = random_bytes(count + unsent, seed: 1)
  id = declare(name, file).text_at("id")
  for records in List.filled_by(count, at => record(at, file[at..][..1])).chunks(10_000) {
    expect send_pack(id, records.flat_map(it => it)).status() == 200
  }

  id
}

fn stored_pieces() -> Size { disk_store_rows("pieces").size }

fn withdraw(id: Str) -> Int { electrician().delete("/revisions/{id}").status() }

// The store logs any change that's large enough to hold up the others.
test "however many pieces a revision has, they all go, and no change is a large one"
    with scenarios {
  set_time_limit(5m)
  count = each(0, 1, 4_999, 5_000, 5_001, 10_000, 17_000)
  with_server(() => {
    (older, id) = (deliver("mast.txt", "older"), send_byte_by_byte("hut.txt", count))
    newer = deliver("shed.txt", "newer")
    since = checkpoint()
    expect withdraw(id) == 204
    expect electrician().get("/revisions/{id}").status() == 404
    expect electrician().get("/plan").int_at("unscheduled_bytes") == 0

    wait(1m)
    expect not since.was_logged("a change edited")
    expect stored_pieces() == 2 and health_status() == 200
    expect download(older).body == "older" and download(newer).body == "newer"
  })
}

test "a withdrawal frees its pieces even when the disk is full" with scenarios {
  set_time_limit(5m)
  count = each(10, 11_000)
  with_server(() => {
    id = send_byte_by_byte("hut.txt", count)
    wait(1m)
    main_host().edit_disk(disk => disk.free_bytes = 0)  // The fault `:full` leaves no reserve.
    expect declare("shed.txt", "newer").status() == 507
    expect withdraw(id) == 204
    wait(1m)
    expect stored_pieces() == 0
  })
}

test "whatever fails, a withdrawal is all or nothing, and its pieces go in the end" with scenarios {
  set_time_limit(10m)
  with_server(() => {
    id = send_byte_by_byte("hut.txt", 5_001)
    is_acknowledged = simulate(() => {
      reply = electrician().delete("/revisions/{id}")
      wait(1s)
      reply.end is :status(204)
    })

    wait(2m)
    if electrician().get("/revisions/{id}").status() == 404 {
      expect stored_pieces() == 0
    } else {
      expect not is_acknowledged and stored_pieces() == 5_001
      expect upload(id, 0, random_bytes(5_002, seed: 1)).text_at("status") == "released"
    }
  })
}

test "a file can be sent again while its withdrawn pieces are being cleared" with scenarios {
  set_time_limit(5m)
  with_server(() => {
    id = send_byte_by_byte("hut.txt", 11_000)
    file = random_bytes(11_001, seed: 1)
    expect withdraw(id) == 204
    (again, late, anew) = tasks.all(
      () => withdraw(id),
      () => upload(id, 0, file).status(),
      () => declare("hut.txt", file),
    )
    expect again == 404 and late == 404 and anew.int_at("reused_bytes") == 0
    _ = upload(anew.text_at("id"), 0, file)
    wait(1m)
    expect download(anew.text_at("id")).bytes() == file and stored_pieces() == 1
  })
}

test "damage that's met in clearing a withdrawn revision makes the server unhealthy"
    with scenarios {
  set_time_limit(5m)
  sim.allow_panics(20)  // The store stops each try with a panic.
  with_server(() => {
    id = send_byte_by_byte("hut.txt", 11_000, unsent: 201)
    file = random_bytes(11_201, seed: 1)
    _ = upload(id, 11_000, file[11_000..11_200])
    _ = deliver("mast.dxf", random_bytes(20_000, seed: 2))  // A start reads the last row.
    damage(file, 11_100)
    expect health_status() == 200 and withdraw(id) == 204
    wait(1s)
    expect health_status() == 503
  })
}

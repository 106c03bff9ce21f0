import sim
import tasks
import server/scenarios { checkpoint, power_loss, set_disk_fault, start, wait }
import server/scenarios_disk { disk_store_rows }
import ./clients { declare, deliver, download, electrician, health_status, send_pack, upload }
import ./disk { random_bytes }
import ./main { with_server }
import ./pack { record }

// Only the server can make a Request, so a test gives the parts of one.
pub fn noted_from(method: Str, path: Str) -> Withdrawals {
  var withdrawals = Withdrawals()
  withdrawals.note_line(method, path)
  withdrawals
}

expect noted_from("DELETE", "/revisions/a").has("a")
expect not noted_from(each("GET", "POST", "PUT"), "/revisions/a").has("a")
expect not noted_from("DELETE", each("/revisions/b", "/revisions/a/bytes", "/urgent/a")).has("a")

// Sends all but the last byte of a file, each as a record of its own, and returns its revision's
// id.
fn send_byte_by_byte(name: Str, count: Size) -> Text {
  file = random_bytes(count + 1, seed: 1)
  id = declare(name, file).text_at("id")
  for records in List.filled_by(count, at => record(at, file[at..][..1])).chunks(10_000) {
    expect send_pack(id, records.flat_map(it => it)).status() == 200
  }

  id
}

fn stored_pieces() -> Size { disk_store_rows("pieces").size }

fn withdraw(id: Str) -> Int { electrician().delete("/revisions/{id}").status() }

// The store logs any change that's large enough to hold up the others.
test "however many pieces a revision has, they all go, and no change is a large one"
    with scenarios {
  set_time_limit(5m)
  count = each(0, 1, 4_999, 5_000, 5_001, 10_000, 17_000)
  with_server(() => {
    (older, id) = (deliver("mast.txt", "older"), send_byte_by_byte("hut.txt", count))
    newer = deliver("shed.txt", "newer")
    since = checkpoint()
    expect withdraw(id) == 204
    expect electrician().get("/revisions/{id}").status() == 404
    expect electrician().get("/plan").int_at("unscheduled_bytes") == 0

    wait(1m)
    expect not since.was_logged("a change edited")
    expect stored_pieces() == 2 and health_status() == 200
    expect download(older).body == "older" and download(newer).body == "newer"
  })
}

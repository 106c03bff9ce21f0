// These scenes ask the real server for /healthz while its disk fails.
import sim
import server/scenarios { DiskFault, Reply, checkpoint, set_disk_fault, start, wait }
import ./clients { declare, deliver, health_status, send_pack, upload }
import ./main { run_upkeep, with_server }
import ./sending { lines }
import ./disk { random_bytes }

with scenarios

test "a table that upkeep can't read counts as damage, as it does when a request can't" {
  with_server(() => {
    _ = deliver("hut.txt", random_bytes(100_000, seed: 1))
    wait(9h)
    start([])
    since = checkpoint()
    for _ in 0..5 {
      Disk.read_at_yielding.answer_next(:failed(:other))
      Disk.read_at.answer_next(:failed(:other))
    }

    run_upkeep()
    expect since.was_logged("couldn't be read from the disk") and health_status() == 503
  })
}

const hut = lines([1, 2, 3])

test "a server is unhealthy from when a full disk fails an upload until it saves another" {
  with_server(() => {
    id = declare("hut.txt", hut).text_at("id")
    set_disk_fault(:full)
    expect upload(id, 0, lines([1])).status() == 507 and health_status() == 503
    set_disk_fault(:ok)
    expect health_status() == 503
    expect upload(id, 0, lines([1])).status() == 200 and health_status() == 200
  })
}

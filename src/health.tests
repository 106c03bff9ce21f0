// These scenes ask the real server for /healthz while its disk fails.
import sim
import server/scenarios { DiskFault, Reply, checkpoint, set_disk_fault, start, wait }
import ./clients { declare, deliver, health_status, send_pack, upload }
import ./main { run_upkeep, with_server }
import ./disk { random_bytes }

with scenarios

test "a table that upkeep can't read counts as damage, as it does when a request can't" {
  with_server(() => {
    _ = deliver("hut.txt", random_bytes(100_000, seed: 1))
    wait(9h)
    start([])
    since = checkpoint()
    for _ in 0..5 {
      Disk.read_at_yielding.answer_next(:failed(:other))
      Disk.read_at.answer_next(:failed(:other))
    }

    run_upkeep()
    expect since.was_logged("couldn't be read from the disk") and health_status() == 503
  })
}

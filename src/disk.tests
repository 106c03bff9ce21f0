// Helpers for the scenes that damage the server's data folder, or need the store to read it.
import server/scenarios { checkpoint, main_host, send_sigterm, start, wait }
import ./clients { declare, deliver, random_bytes, upload }

// Declares a file as panel.dxf, uploads this many of its bytes, and returns its revision's id. A
// start reads the first and last rows, so two other files keep its bytes out of those.
pub fn send_panel(file: [u8], sent: Size) -> Text {
  _ = deliver("mast.dxf", random_bytes(20_000, seed: 2), in_blocks_of: 4_096)
  id = declare("panel.dxf", file).text_at("id")
  _ = upload(id, 0, file[..sent])
  _ = deliver("hut.dxf", random_bytes(20_000, seed: 3), in_blocks_of: 4_096)
  id
}

// Flips one bit in the stored copy of the byte at this offset of a file, while the server is
// stopped.
pub fn damage(file: [u8], offset: Size) {
  // New bytes are in the journal, and the server won't start if that's damaged. The store moves
  // them to its tables every eight hours.
  wait(9h)
  send_sigterm()
  flipped = main_host().edit_disk(disk => {
    var count = 0
    for path in disk.files.keys() {
      edit stored = disk.files.get(path) else continue
      at = stored.find_bytes(file[offset..][..8]) else continue
      stored[at] ^= 1
      count += 1
    }

    count
  })

  expect flipped == 1
  start([])
}

// The store writes what's new to a file every eight hours, and merges those once it has several.
pub fn run_upkeep() {
  for _ in 0..10 {
    name = "{checkpoint().at}.txt"
    declared = declare(name, name)  // This is refused if the disk has failed.
    if declared.status() == 201 {
      expect upload(declared.text_at("id"), 0, name).text_at("status") == "released"
    }

    wait(9h)
  }
}

// Damages the data folder of the server in a scene.
import random
import server/scenarios { main_host, send_sigterm, start, wait }

// These don't compress, so they can be found in the store's files.
pub fn random_bytes(size: Size, seed: Int) -> List<u8> {
  var rng = random.new(seed)
  rng.bytes(size)
}

// Flips one bit in the stored copy of the byte at this offset of a file, while the server is
// stopped.
pub fn damage(file: [u8], offset: Size) {
  // New bytes are in the journal, and the server won't start if that's damaged. The store moves
  // them to its tables every eight hours.
  wait(9h)
  send_sigterm()
  flipped = main_host().edit_disk(disk => {
    var count = 0
    for path in disk.files.keys() {
      edit stored = disk.files.get(path) else continue
      at = stored.find_bytes(file[offset..][..8]) else continue
      stored[at] ^= 1
      count += 1
    }

    count
  })

  expect flipped == 1
  start([])
}

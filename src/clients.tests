// What the scenes share: the server's settings, and the people who call it.
import codec
import crc
import json
import sha256
import server/scenarios { Reply, TestClient, anonymous, as_user, wait }

pub const tokens: List<Text> = [
  "STATION_TOKENS=elin:[REDACTED]",
  "HEADQUARTERS_TOKENS=hugo:[REDACTED]",
]

pub fn electrician() -> TestClient {
  as_user("elin").with_header("authorization", "Bearer [REDACTED]")
}

pub fn engineer() -> TestClient {
  as_user("hugo").with_header("authorization", "Bearer [REDACTED]")
}

// The blocks' checksums come from `described`, which an honest client takes from the file itself.
// Passing other bytes has the effect of a collision between two blocks' checksums.
pub fn declaration(
  name: Str,
  file: [u8],
  described: [u8],
  related: List<Text> = [],
  in_blocks_of: Int? = none,
) -> Text {
  block_size = in_blocks_of else if file.size < 1 << 20 { 16 } else { 4_096 }
  var packed = List<u8>()
  for block in described.chunks(block_size) {
    packed.put_be32(crc.crc32(0, block))
    packed.extend(sha256.sha256(block)[..8])
  }

  json.object()
    .put("name", name)
    .put("length", file.size)
    .put("sha256", codec.hex(sha256.sha256(file)))
    .put("block_size", block_size)
    .put("blocks", codec.base64(packed))
    .put("related", related)
    .finish()
}

// Ends a record with its own CRC-32, as many binary formats do. Every run of such records has the
// same CRC-32 as any other run of that shape, whatever they hold.
pub fn sealed(record: [u8]) -> List<u8> { concat([record, crc.crc32(0, record).le_bytes()]) }

pub fn declare(name: Str, file: [u8], related: List<Text> = []) -> Reply {
  electrician().post("/revisions", declaration(name, file, file, related))
}

// Sends a whole file, and returns its revision's id.
pub fn deliver(name: Str, file: [u8]) -> Text {
  id = declare(name, file).text_at("id")
  expect upload(id, 0, file).text_at("status") == "released"
  id
}

pub fn upload(id: Str, offset: Int, bytes: [u8]) -> Reply {
  electrician().call_with_bytes("PUT", "/revisions/{id}/bytes/{offset}", bytes)
}

pub fn send_pack(id: Str, body: [u8], sender: TestClient = electrician()) -> Reply {
  sender.call_with_bytes("PUT", "/revisions/{id}/pack", body)
}

pub fn download(id: Str) -> Reply { engineer().get("/revisions/{id}/content") }

// What a monitor is told a second from now, on a new connection.
pub fn health_status() -> Int {
  wait(1s)
  anonymous().get("/healthz").status()
}

// Each contact is given as its start and its seconds. It carries `rate` bytes a second, and each
// upload costs `overhead` bytes besides its body.
pub fn set_contacts(contacts: [(Str, Int)], overhead: Int = 10, rate: Int = 1) -> Reply {
  listed = contacts.map(((starts_at, seconds)) => {
    json.object()
      .put("starts_at", starts_at)
      .put("seconds", seconds)
      .put("bytes_per_second", rate)
      .put("overhead_bytes", overhead)
      .finish()
  })

  electrician().put("/contacts", "\{\"contacts\":[{listed.join(",")}]}")
}

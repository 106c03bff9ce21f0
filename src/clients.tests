// The helpers that tests share: the server, the people who call it, sample files, their requests,
// and ways to read the replies.
import codec
import crc
import json
import random
import sha256
import server/scenarios { Reply, TestClient, anonymous, as_user, wait }
import ./main
import ./packed_plan { PackedPlan }
import ./views

// ## The server and its callers

pub const tokens: List<Text> = [
  "STATION_TOKENS=elin:[REDACTED]",
  "HEADQUARTERS_TOKENS=hugo:[REDACTED]",
]

// Runs the real server on a simulated network, disk and clock.
pub fn with_server(scene: fn()) {
  scenarios.run(main.main, settings: tokens.map(it => it[..]), scene)
}

pub fn electrician() -> TestClient {
  as_user("elin").with_header("authorization", "Bearer [REDACTED]")
}

pub fn engineer() -> TestClient {
  as_user("hugo").with_header("authorization", "Bearer [REDACTED]")
}

// ## Samples

// Each line has 16 bytes, and so is one block.
pub fn lines(numbers: [Int]) -> Text { numbers.map(n => "L{n} > breaker 0{n}\n").join("") }

pub const three_lines = lines([1, 2, 3])
pub const four_lines = lines([1, 2, 3, 4])
pub const six_lines = lines([1, 2, 3, 4, 5, 6])

// These don't compress, so they can be found in the store's files.
pub fn random_bytes(size: Size, seed: Int) -> List<u8> {
  var rng = random.new(seed)
  rng.bytes(size)
}

// Ends a record with its own CRC-32, as many binary formats do. Every run of such records has the
// same CRC-32 as any other run of that shape, whatever they hold.
pub fn sealed(record: [u8]) -> List<u8> { concat([record, crc.crc32(0, record).le_bytes()]) }

// A scene starts just after 09:00 on this day.
pub const ten = "2027-03-01T10:00:00Z"
pub const noon = "2027-03-01T12:00:00Z"

// ## What a request is made of

// An honest client takes the blocks' checksums from the file itself. Taking them from other bytes,
// which are `described`, has the effect of a collision between two blocks' checksums.
pub fn declaration(
  name: Str,
  file: [u8],
  related: List<Text> = [],
  described: Str? = none,
  in_blocks_of: Int? = none,
) -> Text {
  block_size = in_blocks_of else if file.size < 1 << 20 { 16 } else { 4_096 }
  var packed = List<u8>()
  for block in (described?.bytes else file).chunks(block_size) {
    packed.put_be32(crc.crc32(0, block))
    packed.extend(sha256.sha256(block)[..8])
  }

  json.object()
    .put("name", name)
    .put("length", file.size)
    .put("sha256", codec.hex(sha256.sha256(file)))
    .put("block_size", block_size)
    .put("blocks", codec.base64(packed))
    .put("related", related)
    .finish()
}

// One record of a pack.
pub fn record(offset: Int, bytes: [u8]) -> List<u8> {
  concat([record_header(offset, bytes.size), bytes])
}

pub fn record_header(offset: Int, length: Int) -> List<u8> {
  concat([u32(offset).be_bytes(), u32(length).be_bytes()])
}

// The head of a request from the station, for a test that writes to the link itself.
pub fn station_head(
  request_line: Str,
  body_size: Int,
  headers: List<Text> = ["content-type: application/json"],
) -> Text {
  first_lines: List<Text> = [
    "{request_line} HTTP/1.1",
    "host: localhost",
    "authorization: Bearer [REDACTED]",
    "content-length: {body_size}",
  ]

  (first_lines + headers).join("\r\n") + "\r\n\r\n"
}

// ## Requests

pub fn declare(
  name: Str,
  file: [u8],
  related: List<Text> = [],
  described: Str? = none,
  in_blocks_of: Int? = none,
) -> Reply {
  electrician().post("/revisions", declaration(name, file, related, described, in_blocks_of))
}

// Sends a whole file, and returns its revision's id.
pub fn deliver(name: Str, file: [u8], in_blocks_of: Int? = none) -> Text {
  id = declare(name, file, in_blocks_of: in_blocks_of).text_at("id")
  expect upload(id, 0, file).text_at("status") == "released"
  id
}

pub fn upload(id: Str, offset: Int, bytes: [u8]) -> Reply {
  electrician().call_with_bytes("PUT", "/revisions/{id}/bytes/{offset}", bytes)
}

pub fn send_pack(id: Str, body: [u8], sender: TestClient = electrician()) -> Reply {
  sender.call_with_bytes("PUT", "/revisions/{id}/pack", body)
}

pub fn download(id: Str) -> Reply { engineer().get("/revisions/{id}/content") }

pub fn withdraw(id: Str) -> Reply { electrician().delete("/revisions/{id}") }

// Returns a revision of hut.txt that's missing lines 2, 4 and 6. It has the blocks of `six_lines`,
// and the SHA-256 of `file`.
pub fn revise_hut(file: Str = six_lines) -> Text {
  _ = deliver("hut.txt", lines([1, 3, 5]))
  declare("hut.txt", file, described: six_lines).text_at("id")
}

// Each contact is given as its start and its seconds. It carries `rate` bytes a second, and each
// upload costs `overhead` bytes besides its body.
pub fn set_contacts(contacts: [(Str, Int)], overhead: Int = 10, rate: Int = 1) -> Reply {
  listed = contacts.map(((starts_at, seconds)) => {
    json.object()
      .put("starts_at", starts_at)
      .put("seconds", seconds)
      .put("bytes_per_second", rate)
      .put("overhead_bytes", overhead)
      .finish()
  })

  electrician().put("/contacts", "\{\"contacts\":[{listed.join(",")}]}")
}

// ## What the server shows

pub fn shown(id: Str) -> Reply { electrician().get("/revisions/{id}") }

pub fn uploaded(id: Str) -> Int { shown(id).int_at("uploaded_bytes") }

pub fn missing(id: Str) -> Text { shown(id).json_at("missing") }

// What `missing` returns for these offsets and lengths.
pub fn gaps(ranges: [(Int, Int)]) -> Text {
  json.encode(ranges.map(((offset, length)) => views.Range { offset, length }))
}

pub fn ids_in(list: Reply) -> List<Text> {
  List.filled_by(list.int_at("revisions.size"), i => list.text_at("revisions.{i}.id"))
}

pub fn uploaded_by_id() -> Map<Text, Int> {
  listed = engineer().get("/revisions?limit=200").json_at("revisions")
  Map.of(json.decode<List<views.RevisionView>>(listed), it => (it.id, it.uploaded_bytes))
}

pub fn expect_released(reply: Reply, file: [u8], uploaded_bytes: Int) {
  expect reply.status() == 200 and reply.text_at("status") == "released"
  expect reply.int_at("uploaded_bytes") == uploaded_bytes
  expect reply.int_at("reused_bytes") == file.size - uploaded_bytes
  expect download(reply.text_at("id")).bytes() == file
}

// Returns a line for each contact in the plan, which has each portion's name, offset and length.
pub fn planned() -> List<Text> {
  plan = electrician().get("/plan")
  List.filled_by(plan.int_at("contacts.size"), contact => {
    portions = List.filled_by(plan.int_at("contacts.{contact}.portions.size"), portion => {
      at = "contacts.{contact}.portions.{portion}"
      "{plan.text_at("{at}.name")} {plan.int_at("{at}.offset")}+{plan.int_at("{at}.length")}"
    })

    portions.join(", ")
  })
}

pub fn fetch_packed(query: Str = "") -> PackedPlan {
  json.decode_strict<PackedPlan>(electrician().get("/plan?packed=true{query}").body)
}

// Returns a line for each contact, and the unscheduled bytes.
pub fn packs_planned(query: Str = "") -> (List<Text>, Int) {
  plan = fetch_packed(query)
  lines = plan.contacts.map(contact => {
    contact.packs
      .map(it => "{if it.urgent { "urgent " } else { "" }}{it.name} {json.encode(it.ranges)}")
      .join(", ")
  })

  (lines, plan.unscheduled_bytes)
}

// What a monitor is told a second from now, on a new connection.
pub fn health_status() -> Int {
  wait(1s)
  anonymous().get("/healthz").status()
}

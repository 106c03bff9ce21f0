// What the scenes share: the server's settings, and the people who call it.
import codec
import json
import sha256
import server/scenarios { Reply, TestClient, as_user }

pub const tokens: List<Text> = [
  "STATION_TOKENS=elin:[REDACTED]",
  "HEADQUARTERS_TOKENS=hugo:[REDACTED]",
]

pub fn electrician() -> TestClient {
  as_user("elin").with_header("authorization", "Bearer [REDACTED]")
}

pub fn engineer() -> TestClient {
  as_user("hugo").with_header("authorization", "Bearer [REDACTED]")
}

pub fn declare(name: Str, file: [u8]) -> Reply {
  body = json.object()
    .put("name", name)
    .put("length", file.size)
    .put("sha256", codec.hex(sha256.sha256(file)))
  electrician().post("/revisions", body.finish())
}

pub fn upload(id: Str, offset: Int, bytes: [u8]) -> Reply {
  electrician().call_with_bytes("PUT", "/revisions/{id}/bytes/{offset}", bytes)
}

pub fn download(id: Str) -> Reply { engineer().get("/revisions/{id}/content") }

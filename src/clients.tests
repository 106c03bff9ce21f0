// What the scenes share: the server's settings, and the people who call it.
import server/scenarios { TestClient, as_user }

pub const tokens: List<Text> = [
  "STATION_TOKENS=elin:[REDACTED]",
  "HEADQUARTERS_TOKENS=hugo:[REDACTED]",
]

pub fn electrician() -> TestClient {
  as_user("elin").with_header("authorization", "Bearer [REDACTED]")
}

pub fn engineer() -> TestClient {
  as_user("hugo").with_header("authorization", "Bearer [REDACTED]")
}

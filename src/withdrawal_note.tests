// Only the server can make a Request, so a test gives the parts of one. That takes this module's
// private method, so state.tests gets this helper from here.
pub fn noted_from(method: Str, path: Str) -> Withdrawals {
  var withdrawals = Withdrawals()
  withdrawals.note_line(method, path)
  withdrawals
}

expect noted_from("DELETE", "/revisions/a").has("a")
expect not noted_from(each("GET", "POST", "PUT"), "/revisions/a").has("a")
expect not noted_from("DELETE", each("/revisions/b", "/revisions/a/bytes", "/urgent/a")).has("a")

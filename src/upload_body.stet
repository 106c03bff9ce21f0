// Checks what an upload's or a pack's headers say of its body, and decodes one that's gzipped.
// Uploaded bytes are never replaced, so storing a body that's really something else dooms the file.
import error
import gzip
import system
import server/http { Request }

pub type Encoding = identity | gzip

// Fails unless the body is the file's own bytes, from this offset on.
pub fn check_plain(request: Request, offset: Size) {
  check_is_not_multipart(request)
  if encoding_of(request) != :identity {
    fail error.new(415, "the body has to be sent with no content-encoding", code: "bad_type")
  }

  if request.header("content-range") is some(range) {
    error.check(
      range.lower_ascii().starts_with("bytes {offset}-"),
      "the content-range has to start at the path's offset",
    )
  }
}

// Fails unless the body is a pack that can be decoded, and returns its encoding.
pub fn check_pack(request: Request) -> Encoding {
  check_is_not_multipart(request)
  encoding = encoding_of(request)
    else fail error.new(415, "a pack's content-encoding is gzip or identity", code: "bad_type")
  error.check(request.header("content-range") is none, "a pack can't have a content-range")
  encoding
}

// `media_type` would refuse a type whose parameters aren't UTF-8.
fn check_is_not_multipart(request: Request) {
  content_type = request.header_bytes("content-type") else return
  if content_type.lower_ascii().starts_with("multipart/") {
    fail error.new(415, "the body has to be sent by itself, and not in a form", code: "bad_type")
  }
}

// Returns none for an encoding that this server doesn't know.
fn encoding_of(request: Request) -> Encoding? {
  name = request.header("content-encoding") else return :identity
  Encoding.from_name(name.lower_ascii())
}

// Passes on all that can be decoded from what has arrived, before it waits for more.
pub fn each_decoded_chunk(
  edit out: http.Stream,
  request: Request,
  encoding: Encoding,
  add: fn([u8]) fails error.Error,
) {
  if encoding is :identity { return out.each_chunk(request, add) }

  // It decodes a little at a time, so there's no need for a limit: `add` fails at a bad record.
  var decoder = gzip.Decompressor.new(:gzip, system.no_limit)
  loop {
    bytes = decoder.next(() => out.next_chunk(request)) catch gzip.Error(fault) {
      fail error.bad_request("{fault}", code: "bad_pack")
    }

    add(bytes else return)
  }
}

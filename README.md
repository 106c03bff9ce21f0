# Wiring Files Over Thin Links

An HTTP file store that accepts revised files as differences from ones it already holds, and sizes
the transfer to short satellite windows.

The station declares a file by its blocks' checksums. The service finds those blocks at any offset
in related files, and plans the missing bytes into the coming contacts. Headquarters downloads the
finished files, and marks which are urgent.

## Running it
```sh
stet build
export STATION_TOKENS=elin:[REDACTED]
export HEADQUARTERS_TOKENS=hugo:[REDACTED]
tmp/main
```
Each setting is a comma-separated list of `name:token`. The server listens on `HOST` (127.0.0.1) and
`PORT` (8080), and keeps its data in `DATA` (./data). It speaks plain HTTP, so put TLS in front of
it, and list its public names in `HOSTS`. A proxy has to pass uploads on as they arrive, or what it
has buffered is lost when the link drops.

## An example
In another shell, set up a small client:
```sh
url=http://127.0.0.1:8080
station() { curl -s -H 'authorization: Bearer [REDACTED]' "$@"; echo; }
headquarters() { curl -s -H 'authorization: Bearer [REDACTED]' "$@"; }

# Declares a file in blocks of 16 bytes, and prints the revision's id.
declare_file() {
  python3 -c '
import base64, hashlib, json, sys, zlib
file, size = open(sys.argv[1], "rb").read(), 16
blocks = [file[at:at + size] for at in range(0, len(file), size)]
sums = b"".join(zlib.crc32(b).to_bytes(4, "big") + hashlib.sha256(b).digest()[:8] for b in blocks)
print(json.dumps({"name": sys.argv[1], "length": len(file), "block_size": size,
    "sha256": hashlib.sha256(file).hexdigest(), "blocks": base64.b64encode(sums).decode()}))
' "$1" | station --json @- $url/revisions |
    python3 -c 'import json, sys; print(json.load(sys.stdin)["id"])'
}
```
The first revision is sent whole, and the second costs only its new line:
```sh
printf 'L1 > breaker 01\nL3 > breaker 03\n' > hut.txt
id=$(declare_file hut.txt)
station -X PUT --data-binary @hut.txt $url/revisions/$id/bytes/0

printf 'L1 > breaker 01\nL2 > breaker 02\nL3 > breaker 03\n' > hut.txt
id=$(declare_file hut.txt)
headquarters -X PUT $url/urgent/hut.txt
station -X PUT $url/contacts \
  --json '{"contacts":[{"starts_at":"2040-06-21T10:00:00Z","seconds":600,"bytes_per_second":300}]}'
station $url/plan    # one urgent portion, with offset 16 and length 16

printf 'L2 > breaker 02\n' | station -X PUT --data-binary @- $url/revisions/$id/bytes/16
headquarters $url/files/hut.txt    # all three lines
```

## Routes
| Route | Who | What it does |
|-|-|-|
| `POST /revisions` | station | Declares a file, and replies with the revision and its `missing` ranges |
| `PUT /revisions/:id/bytes/:offset` | station | Stores the body's bytes as they arrive, and replies with the revision |
| `DELETE /revisions/:id` | station | Withdraws a revision that isn't released, along with its bytes |
| `PUT /contacts` | station | Replaces the timetable |
| `GET /plan` | both | Lists each coming contact's `portions`, and the `unscheduled_bytes`. `?contacts=1` plans just the next |
| `GET /revisions` | both | Lists revisions, newest first. It takes `name`, `status` and `limit` (50, at most 200) |
| `GET /revisions/:id` | both | Shows a revision and its `missing` ranges |
| `GET /revisions/:id/content` | headquarters | Downloads a revision, or replies 409 if it isn't released |
| `GET /files/:name` | headquarters | Downloads the name's newest released revision |
| `PUT /urgent/:name`, `DELETE /urgent/:name` | headquarters | Sets or clears a file's urgent mark |
| `GET /urgent` | both | Lists the marks |
| `GET /healthz` | anyone | Says that the server is up |

A list that has more pages has a `next`, to pass as `?from=`.

**A declaration** has:
- `name`: 1 to 200 bytes, with no slash, backslash or control character, and not `.` or `..`.
- `length`, up to 64 MiB, and `sha256`, in lower-case hex: those of the whole file.
- `block_size`: 16 bytes to 1 MiB, and large enough that there are at most 16,384 blocks. The last
  block may be short. Each block costs 16 bytes of the link, and a declaration can't be resumed, so
  choose a size that lets it fit in one contact.
- `blocks`: in base64, 12 bytes for each block. They're its CRC-32 (zlib's, big-endian), which is the
  rolling checksum, and then the first 8 bytes of its SHA-256.
- `related`, which is optional: up to 8 other names to search, besides the file's own.

**A revision's** `status` is `receiving`, `released` or `failed`. It counts its `reused_bytes`,
`uploaded_bytes` and `missing_bytes`. After a mismatch, `requested_afresh_bytes` says how many reused
bytes became missing.

**A timetable** has up to 1,000 contacts that don't overlap. Each has `starts_at`, `seconds` (up to a
day), `bytes_per_second` and `overhead_bytes` (512 if left out), which is what each upload costs
besides its body. A portion is one upload.

## What's proved, and what isn't
The numbers are those of the rules in NOTES.md. The proofs are about the functions that make each
decision. That the routes give them the right data, and save their answers, is tested. What's
"checked" is tested at run time on every change to the store, which is refused if it fails.

| Rule | Proved | Checked | Only tested |
|-|-|-|-|
| 1 | A complete revision is released exactly when the rebuilt bytes have the declared length and SHA-256. The function that makes a download succeeds only for a released revision | A released file's stored bytes match its declaration, and never change | That a download's body is those bytes |
| 2 | After a mismatch, the missing ranges are exactly the ones that were reused | | That a file is checked as soon as it's complete |
| 3 | The counts of reused, uploaded and missing bytes add up to the length. At first, just what wasn't reused is missing, and an upload clears just the bytes that it covers | Over all revisions, the stored bytes add up to the reused and uploaded counts | The rolling checksum, and finding blocks, against a plain search. Choosing the related files |
| 4 | Recording an upload makes no byte missing. The check that follows the last one can ask only for reused ranges, and leaves the count of uploaded bytes alone | Uploaded bytes aren't changed or removed while their revision exists | That they survive a dropped link, a crash, a power cut or a full disk, and aren't asked for again |
| 5 | A contact's portions, with their overheads, fit its capacity, which is no more than its remaining time can carry. No room that could carry a waiting byte is left idle | | Refusing contacts that overlap |
| 6 | No urgent portion comes after a routine one, in the same contact or a later one. Dividing them drops, repeats and makes up no byte | | That a portion is urgent just when its file is marked, and the order among equals |
| 7 | | Only the station changes files and the timetable, and only headquarters changes marks | Signing in, and who may read and download |

test/largest.py runs the built server on 64 MiB files, with a client that shares none of its code.
By hand, the slowest declaration, which searches sixteen such files and finds nothing, took 8
seconds and under 150 MB. Each download holds its whole file in memory.

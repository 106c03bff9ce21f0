# Wiring Files Over Thin Links

An electrician at an Antarctic station has to send revised wiring files to headquarters, over a satellite
link that's up only for short contacts. This HTTP server stores those files, and asks only for the bytes
that it doesn't already hold.

1. The station **declares** a file, by sending its name, its length, its SHA-256 and the checksums of
   each of its blocks. That makes a **revision**.
2. The server looks for those blocks, at any offset, in the related files that it holds. It **reuses**
   the ones that it finds, and the rest of the file is **missing**.
3. The station gives a timetable of its **contacts**, and gets a **plan** of which missing bytes to send
   in each. Files that headquarters has marked as urgent go first.
4. The station uploads those bytes. Whatever arrives is kept, even if the link drops.
5. Once the whole file matches its declaration, it's **released**, and headquarters can download it. If
   there's a **mismatch**, the server asks for the reused bytes afresh.

It's proved that only a matching file is released, that a revision never asks for an uploaded byte again,
and that a plan fits its contacts with the urgent files first. Surviving crashes, noticing damage and
finding every block are only tested. "What's proved, and what's only tested", below, has the details.

## Sending a revised file
### Starting the server
Build the server, and start it with a token for each side. It keeps its files in ./data.
```sh
stet build
export STATION_TOKENS=elin:[REDACTED]
export HEADQUARTERS_TOKENS=hugo:[REDACTED]
tmp/main
```
Before you rely on it, read "Looking after the server", below.

### An example
This needs curl and Python 3. In another shell, in an empty folder, set up a small client:
```sh
url=http://127.0.0.1:8080
station() { curl -s -H 'authorization: Bearer [REDACTED]' "$@"; echo; }
headquarters() { curl -s -H 'authorization: Bearer [REDACTED]' "$@"; }

# Declares a file in blocks of 16 bytes, and prints the revision's id.
declare_file() {
  python3 -c '
import base64, hashlib, json, sys, zlib
file, size = open(sys.argv[1], "rb").read(), 16
blocks = [file[at:at + size] for at in range(0, len(file), size)]
sums = b"".join(zlib.crc32(b).to_bytes(4, "big") + hashlib.sha256(b).digest()[:8] for b in blocks)
print(json.dumps({"name": sys.argv[1], "length": len(file), "block_size": size,
    "sha256": hashlib.sha256(file).hexdigest(), "blocks": base64.b64encode(sums).decode()}))
' "$1" | station --json @- $url/revisions |
    python3 -c 'import json, sys; print(json.load(sys.stdin)["id"])'
}
```
Now send a file, add a line to it, and send it again. The first revision is sent whole, and the second
costs only its new line:
```sh
printf 'L1 > breaker 01\nL3 > breaker 03\n' > hut.txt
id=$(declare_file hut.txt)
station -X PUT --data-binary @hut.txt $url/revisions/$id/bytes/0

printf 'L1 > breaker 01\nL2 > breaker 02\nL3 > breaker 03\n' > hut.txt
id=$(declare_file hut.txt)
headquarters -X PUT $url/urgent/hut.txt
station -X PUT $url/contacts \
  --json '{"contacts":[{"starts_at":"2040-06-21T10:00:00Z","seconds":600,"bytes_per_second":300}]}'
station $url/plan    # one urgent portion, with offset 16 and length 16

printf 'L2 > breaker 02\n' | station -X PUT --data-binary @- $url/revisions/$id/bytes/16
headquarters $url/files/hut.txt    # all three lines
```

### Sending packs
Each plain upload fills one range. A pack fills many, and may be gzipped. This carries on in the same
shell. It keeps a copy of each revision's file, since the file may change again before it's sent.
```sh
# Fetches the packed plan, and sends the next contact's packs, gzipped.
send_packs() {
  station "$url/plan?packed=true&contacts=1" | python3 -c '
import json, sys
for contact in json.load(sys.stdin)["contacts"]:
    for pack in contact["packs"]:
        print(pack["revision"], json.dumps(pack["ranges"]))
' | while read -r revision ranges; do
    echo "$ranges" | python3 -c '
import gzip, json, struct, sys
file, ranges = open(sys.argv[1], "rb").read(), json.load(sys.stdin)
pack = b"".join(struct.pack(">II", at, length) + file[at:at + length] for at, length in ranges)
sys.stdout.buffer.write(gzip.compress(pack))
' "outbox/$revision" |
      station -X PUT -H 'content-encoding: gzip' --data-binary @- $url/revisions/$revision/pack
  done
}

for n in 0 1 2 3 4 5; do echo "L$n > breaker 0$n"; done > hut.txt
mkdir -p outbox && cp hut.txt "outbox/$(declare_file hut.txt)"
send_packs    # one pack, with the ranges [0, 16] and [64, 32]
headquarters $url/files/hut.txt    # all six lines
```

## Advice for the station
### When to declare a file again
The server searches only when it gets a declaration. Declaring a name's newest revision again, with
the same length and SHA-256, gets 200, where a new revision gets 201. If it's still `receiving`, the
server searches again, with this declaration's `block_size`, `blocks` and `related`. The missing bytes
that are found are reused, and if none is left, the file is checked at once. The revision keeps its id,
its `declared_at`, its place in the plan and what has been uploaded or reused.

After a mismatch, the bytes that were asked for afresh stay missing in that revision until they're
uploaded. Declaring it again gets 200 and changes nothing.

Declaring again pays when much is still missing, and:
- a similar file has arrived since, whole or in part.
- you left a similar file out of `related`.
- a smaller `block_size` would fit between your edits.

Each try costs 16 bytes a block, which is about 3 kB for a 200 kB file in blocks of 1,024. Fetch the
plan again afterward. What's found may split a gap into many, which packs carry most cheaply.

**Only a name's newest revision is carried on with.** Declaring an older one's contents, or a failed
one's, makes a new revision, which becomes the newest. If your client sends an `idempotency-key`, use a
new one, or it gets the first reply again.

### When you've declared several near copies
Send the first one, so that the others can reuse it. What to do next depends on their names.
- **If their names differ,** declare the others again, with the first one's name in `related`.
- **If they share a name,** declare the others again in the order that you first declared them. Each one
  that gets 201 is a new revision, so then withdraw the old one that's left over, or both stay in the
  plan. Keep to that order, because headquarters is given the copy that was declared last, even if its
  contents are older.

### When wrong bytes have been stored
Uploaded bytes can't be replaced, so a revision that has a wrong one, as from a corrupt pack, will never
be released. Ask for `GET /revisions/:id`, and go by what it shows. Each cure also costs a declaration.

| It shows | What to do | What has to be uploaded again |
|-|-|-|
| `released` | Nothing, since no wrong byte was stored | Nothing |
| `failed` | Declare the file again, and only then withdraw the failed revision | Just the blocks that have a wrong byte |
| `receiving`, with `requested_afresh_bytes` above 0 | Withdraw it, and then declare the file anew. Declaring it again without that changes nothing | All that was uploaded to it. The rest is reused as before |
| `receiving`, with reused bytes and none asked for afresh | It hasn't been checked yet. Withdraw it now, and declare the file anew | All that was uploaded to it so far |
| `receiving`, with neither | Send the rest. It's then `released` or `failed` | As for those |

For one wrong byte in the one new block of a 200 kB file, in blocks of 1,024, withdrawing it costs 1,024
bytes. Sending what was asked for afresh would cost 198,976, and it would then be `failed`. Letting a
revision fail is the cheaper way only if most of its file had been uploaded.

A mismatch can also come from a reused block that only shares the right one's checksums. Sending what's
asked for afresh then releases the file, and a new revision needs another `block_size` to avoid it.

## Routes
| Route | Who | What it does |
|-|-|-|
| `POST /revisions` | station | Declares a file, or searches again for an unfinished one, and replies with the revision and its `missing` ranges |
| `PUT /revisions/:id/bytes/:offset` | station | Stores the body's bytes as they arrive, and replies with the revision |
| `PUT /revisions/:id/pack` | station | Stores a pack's ranges as they arrive, and replies with the revision |
| `DELETE /revisions/:id` | station | Withdraws a revision that isn't released, along with its bytes |
| `PUT /contacts` | station | Replaces the timetable |
| `GET /plan` | both | Lists each coming contact's `portions`, and the `unscheduled_bytes`. `?contacts=1` plans just the next, and `?packed=true` plans `packs` |
| `GET /revisions` | both | Lists revisions, newest first. It takes `name`, `status` and `limit` (50, at most 200) |
| `GET /revisions/:id` | both | Shows a revision and its `missing` ranges |
| `GET /revisions/:id/content` | headquarters | Downloads a revision, or replies 409 if it isn't released |
| `GET /files/:name` | headquarters | Downloads the name's newest released revision |
| `PUT /urgent/:name`, `DELETE /urgent/:name` | headquarters | Sets or clears a file's urgent mark |
| `GET /urgent` | both | Lists the marks |
| `GET /healthz` | anyone | Says that the server is up, or replies 503 once it has met damaged data, or has failed to save a change |

A list that has more pages has a `next`, to pass as `?from=`.

**A declaration** is a JSON object with these fields:
- `name` has 1 to 200 bytes, with no slash, backslash or control character. It can't be `.` or `..`,
  and nor can any part of it that's set off by semicolons.
- `length`, up to 64 MiB, and `sha256`, in lower-case hex, are those of the whole file.
- `block_size` is 16 bytes to 1 MiB, and large enough that there are at most 16,384 blocks. The last
  block may be short. Each block costs 16 bytes of the link, and a declaration can't be resumed, so
  choose a size that lets it fit in one contact.
- `blocks` has 12 bytes for each block, in base64. They're its CRC-32 (zlib's, big-endian), which is the
  rolling checksum, and then the first 8 bytes of its SHA-256.
- `related` is optional, and lists up to 8 other names to search, besides the file's own.

**A revision's** `status` is `receiving`, `released` or `failed`. It counts its `reused_bytes`,
`uploaded_bytes` and `missing_bytes`. `requested_afresh_bytes` says how many reused bytes became missing
at its latest mismatch. It's `failed` if it doesn't match though nothing in it is reused, and its bytes
are then kept for the next declaration to reuse. A new revision doesn't replace an unfinished one, so
both are planned until the station withdraws one.

**An upload or a pack** is sent as the body itself, as by `curl --data-binary`. One with a `multipart/`
content-type, as from `curl -F`, gets 415 and stores nothing. Any other type, or none, is accepted.

**A pack** is a run of up to 10,000 records. Each is an offset and a length, of 4 bytes each, unsigned
and big-endian, and then that many of the file's bytes. One pack can carry a whole file.
- The records act as plain uploads would, one after another, and the two can be mixed.
- The body may have `content-encoding: gzip`. Any other encoding but `identity` gets 415, and a
  `content-range` gets 400.
- If the link drops or goes silent, every byte of the file that can be decoded is kept. There's no
  need to flush the gzip data.
- A record gets 400 `bad_pack`, with its number and what's wrong, if its length is 0, it runs past the
  file's end, it starts before the previous record's end, or it's the 10,001st. Earlier records are
  kept, and nothing of it or after it is stored.
- A body that ends inside a record, or whose gzip data is cut short or corrupt, gets 400 `bad_pack`
  too, and what was decoded before that is kept. Corruption may show only at gzip's closing checksum,
  when wrong bytes have been stored. See "When wrong bytes have been stored", above.

**A withdrawal** is all or nothing, and takes effect at once, however many uploads and records the
revision came in. If it's stored in more than 5,000 pieces, the rest of its space is freed in the
background, across restarts.

**A timetable** has up to 1,000 contacts that don't overlap. Each has `starts_at`, `seconds` (up to a
day), `bytes_per_second` and `overhead_bytes` (512 if left out), which is what each upload costs
besides its body.

**A plain plan** gives each contact its `portions`. Each is one upload, and has `revision`, `name`,
`urgent`, `offset` and `length`. The plan doesn't join gaps, which are a revision's missing ranges, so
many small ones can take longer than the whole file would.

**A packed plan** gives each contact `packs` in place of `portions`. Each has `revision`, `name`,
`urgent` and `ranges`, a list of `[offset, length]` pairs.
- A pack costs `overhead_bytes` once, and for each range 8 bytes plus its length.
- Ranges go in the same order as portions, and aren't joined. In each contact, a revision's ranges
  share one pack, and a further one begins only after 10,000.
- A range that doesn't fit whole is split to fill the contact. If not even one byte of the next range
  fits, the contact is done.
- The server can't know how well missing bytes will compress, so the plan counts them uncompressed. A
  station that finishes early can go on to the next contact's packs.

**A download** ignores a `range` header, and gives the whole file with 200. So it can't be resumed.

## Looking after the server
`STATION_TOKENS` and `HEADQUARTERS_TOKENS` are each a comma-separated list of `name:token`. The server
listens on `HOST` (127.0.0.1) and `PORT` (8080), and keeps its data in `DATA` (./data). It speaks plain
HTTP, so put TLS in front of it, and list its public names in `HOSTS`. A proxy has to pass uploads on as
they arrive, or what it has buffered is lost when the link drops. Give the server at least 1 GB of memory.

**After the first start, set `DATA_THERE=1`.** The server then refuses to start without its data.
Otherwise a lost folder, a disk that isn't mounted or a mistyped `DATA` starts it empty and healthy.

Someone has to watch three things:
- **Watch `GET /healthz`.** It gives 503 once a change can't be saved or damaged data has been met.
- **Watch the disk's free space.** Nothing expires, there's no quota, and a released file can't be
  deleted. The server doesn't try its disk while nobody asks for a change, so `/healthz` can give 200 on a
  full disk until a request fails.
- **Watch the log for `store: WARNING: a sync still hasn't finished`.** It comes every 30 seconds while
  the disk keeps changes waiting. Those haven't failed, so `/healthz` goes on giving 200.

### When changes can't be saved
If any request fails because the store can't save its change, `GET /healthz` gives 503 within a second,
even if the client has gone. That covers a declaration, an upload, a pack, a withdrawal, a timetable, and
setting or clearing a mark. The disk may be full, failing or hung, the store may be short of memory, or
its data may have been moved or replaced. The log says which. A client's mistake, a dropped link and a
request's own limits on time or memory don't count, whatever status they get. Nor does a change that's
still waiting for the disk, since it hasn't failed.

It gives 200 again once an upload or a pack stores a missing byte, or the server is started again. No
other change ends the 503, since a small one may fit where a file won't. So after you've made room on
the disk, it goes on giving 503 until the next contact.

### Damaged data
A download, a declaration, an upload or a withdrawal that needs damaged stored bytes gets 500. A
search doesn't skip them. Within a second, `GET /healthz` gives 503, and it goes on doing so until the
server is started again. It names no file. Other requests are answered as usual. A checksum mismatch,
a failed revision, a refused request or a dropped link isn't damage.

- Damage that the store finds in its own upkeep, as it merges its files, counts in the same way. The log
  then has a line that begins `store: NUMBER.table`, and says that it `is damaged` or `couldn't be read`.
- **The server doesn't look for damage.** So a 200 doesn't show that the data is sound, and a restart
  clears the 503 without curing anything.
- The store checks its data in blocks, so damage can also spoil a little of what's stored beside it.
  If it's left there, it may stop all uploads in the end.
- If the damage is in something that a start reads, such as the latest changes, the server exits with
  code 4.

The cure is to restore a backup. Run the steps below in the server's own folder, with its `DATA`
setting.

### Taking a backup
Between contacts, stop the server with Ctrl-C or SIGTERM, and wait for it to exit. Run this, and then
start it again:
```sh
backup=backup-$(date -u +%Y%m%dT%H%M%SZ)
cp -RLp "${DATA:-data}" "$backup.partial" && sync && mv "$backup.partial" "$backup"
```
Copy the backup to another machine too. Keep several, since one may hold damage that the server hadn't
met yet.

### Restoring a backup
Stop the server, and wait for it to exit. Run this, and if it succeeds, start the server again:
```sh
backup=$(ls -d backup-*Z | tail -n 1)    # the newest, or name an older one
data=$(realpath -m "${DATA:-data}") now=$(date +%s)
ls -d "$backup" && mkdir -p "$(dirname "$data")" && cp -Rp "$backup" "$data.new-$now" && sync &&
  { [ ! -e "$data" ] || mv "$data" "$data.damaged-$now"; } && mv "$data.new-$now" "$data"
```
This works with or without a data folder, as on a new disk. One that's there is set aside, so it has to
be a folder inside its disk, and not the mount point. With no backup, the steps fail and change nothing.

Repeat the request that got 500. If it fails again, restore an older backup. Once all is well, you can
delete the damaged folder.

### Finding out what's lost
**After a restore or a disk fault, tell the station to check what's lost,** since the server doesn't
know. A restore loses all that was sent after the backup, even if it had been released. And if a disk
fault cuts the store's journal short after a crash, the server starts as usual, without its latest files
and with no warning.

The station finds out by asking for `GET /revisions/:id` of each revision that it had sent or begun, or
by comparing `GET /revisions` with its own files:
- One that's `receiving` lists the `missing` ranges to upload, and they're back in `GET /plan`.
- One that gets 404, or isn't listed, has to be declared again. Declare those in their first order, so
  that each name's newest revision is the right one.

Withdrawals, changes to the timetable and urgent marks from the same time have to be made again too.

## Sizes, times and memory
These were measured by hand on one machine, so yours may differ.

**Declaring.** A declaration that searched sixteen files of 64 MiB and found nothing took 8 to 20 seconds
and under 150 MB. One that reused a whole such file took 430 MB, and was refused when the server had only
512 MB. Searching again costs about the same as a first search, and more if it fills many gaps. Filling
500,000 took under 4 seconds and 850 MB, and other writes wait while they're stored.

**Packs.** A pack's time grows with its records times its revision's gaps. A revision starts with at most
8,192 gaps, and filling those took half a second. Scattered uploads can make more, and 10,000 records took
3.5 seconds at 80,000 gaps. A pack that computes for a minute without reading its link is stopped, and
what it had stored is kept.

**Checking a finished file.** This takes longer the more records the file came in. For 64 MiB, it took a
second with records of 32 bytes, and 7 seconds with records of 4. A plain upload is stopped after 10
seconds of computing, so send such a file's last bytes as a pack.

**Withdrawing.** Freeing the space of 64 MiB that came in records of 32 bytes took about 7 seconds, in the
background.

**Downloading.** Each download holds its whole file in memory.

**Planning.** A plan gets 507 if it runs out of memory. That depends on the gaps in all unfinished
revisions together. For a plain plan, it also depends on how many of them the contacts carry, and on how
long their files' names are. So count on about 200,000 gaps for a plain plan, and 1,200,000 for a packed
one. This is what happened with one contact that carried them all:

| Plan | The name's length | It worked at | It got 507 at |
|-|-|-|-|
| Plain | 200 bytes | 204,800 gaps | 409,600 gaps |
| Plain | 7 bytes | 794,624 gaps | 1,638,400 gaps |
| Packed | 200 bytes | 1,228,800 gaps | 1,638,400 gaps |

Uploads and withdrawals still work then, so finish or withdraw some revisions to get a plan again.

## What's proved, and what's only tested
The numbers are those of the rules in NOTES.md.
- What's *proved for every route* holds of each change to the stored data, even by a route that's added
  later.
- What's *proved* holds of the function that does the job. That a route calls it with what the request
  said, such as the right revision, name or offset, is only tested.
- What's *checked* is tested on every change as the server runs, and a change that fails is refused.

**1. Only a file that matches its declaration is released, and it never changes.**
- Proved for every route, and checked: A released file has the declared length and SHA-256. Neither it
  nor any declaration ever changes.
- Proved: Just the released revisions can be downloaded, and a download is the stored file. A name's
  newest release is the one with the highest id. A file is released as soon as all of its bytes are
  there and right, whether the last ones were uploaded or found.
- Only tested: Ids are in the order of declaration.

**2. After a mismatch, the reused bytes are asked for afresh.**
- Proved for every route: No revision is left waiting once it has all of its bytes. One that has had a
  mismatch never reuses another byte.
- Proved: Exactly the reused ranges become missing, and are counted as asked for afresh. A revision
  fails only if it has none. After a mismatch, storing what a search found changes nothing.

**3. Reused, uploaded and missing bytes add up to the file's length.**
- Proved for every route: Each reused or uploaded byte is stored once, at its offset, and no other byte
  is stored, except a withdrawn revision's that are listed for clearing. The total over all revisions is
  checked too.
- Proved: The three counts add up. The missing and reused ranges are in order, lie inside the file and
  don't overlap. A plan, packed or not, asks only for missing bytes, none twice, and counts the rest as
  unscheduled.
- Only tested: A revision's JSON shows those counts and ranges.

**4. Uploaded bytes are kept until the station withdraws their revision.**
- Proved for every route: While a revision exists, its uploaded bytes aren't changed, removed or asked
  for again. It goes only by a `DELETE /revisions/:id` with its own id.
- Proved: Bytes that fit their file are accepted, and just the missing ones are stored, as they were
  sent.
- Checked: Uploaded bytes stay as they are, and a revision goes only when the station withdraws it.
- Only tested: They survive a dropped link, a crash, a power cut or a full disk. A withdrawal of any size
  gets through, and its bytes are all cleared in the end.

**5. No contact is given more than it can carry.**
- Proved for every route: Stored contacts don't overlap.
- Proved: A plan has the first contacts that haven't ended. Each one's portions or packs, with their
  overhead, fit the time that it has left, and leave no room idle that could carry the next waiting byte.
  A planned pack has 1 to 10,000 ranges, and comes right after another of its revision's in the same
  contact only if that one is full. A timetable that's within its limits is refused just when two contacts
  overlap.
- Only tested: A revision's ranges are planned together and in order, and so in as few packs as they can
  be.

**6. Urgent files go first.**
- Proved: A portion or a pack is urgent just when its file is marked. No routine one comes before an
  urgent one, or is planned at all while an urgent byte is left out.
- Only tested: Marks are set and cleared as asked, and among files that are equally urgent, the one
  declared first goes first.

**7. Only the station sends, and only headquarters downloads or marks.**
- Proved: Only a caller who's signed in as headquarters can be given a download. Stored bytes are
  otherwise read only to check a file or to find blocks. Nobody is signed in as a side unless a token
  was found in that side's list.
- Checked: Only the station changes files and the timetable, and only headquarters changes marks. The
  server itself only clears what's left of a withdrawn revision.
- Only tested: The token is the one in the request, and each list comes from the right setting. Each side
  can use its routes, and every route refuses the wrong side.

**8. A server that has met damaged data, or can't save a change, doesn't say that it's healthy.**
- Proved: A note of damage outlasts the request or the upkeep that made it. The compiler checks that the
  module that holds the note never clears it.
- Only tested: Each kind of request notes the damage that it meets, nothing else counts as damage, and
  `/healthz` reports it. The same goes for damage that upkeep finds, which the server learns of from the
  words of the store's log lines. The tests fail if a later Stet rewords them.
- Only tested: A change that can't be saved makes the server unhealthy, and a client's mistake or a
  dropped link doesn't.

**9. Damaged bytes are never downloaded or reused.** This is only tested.

**10. A pack stores what plain uploads of its ranges would.**
- Proved: However a pack's decoded bytes arrive, and wherever they're cut off, reading it gives just
  the file's bytes that come before any bad record, each with its own offset. Storing those makes each
  missing one an uploaded one, as it was sent, and uploads no byte outside them.
- Only tested: All that gzip can decode is read, and all that's read is stored. A mismatch in the middle
  of a pack goes as it would with plain uploads. A bad pack gets 400, with the right reason.

**11. Searching again changes only that revision, and only if it finds something.**
- Proved: Storing what a search found makes no new revision, and changes no other revision or its
  bytes. It keeps `declared_at`, and changes nothing at all unless a missing byte was found.
- Only tested: The right declarations search again, and the others make a new revision. Searching again
  does no more than store what it found.

**12. A request that gets 415 stores nothing.** This is only tested.

**A declaration reuses the blocks that related files hold.**
- Proved: The rolling checksum is the right CRC-32 at every offset. A block counts as found only if the
  bytes found for it have both of its checksums. A revision gains just the found bytes that it was
  missing, as reused ones. If it has had a mismatch, or they complete a file that doesn't match, rule 2
  applies instead.
- Only tested: The search looks in the right related files, and finds every block that's there, up to the
  limit in NOTES.md. A search that found nothing would pass the proofs.

### Where the proofs stop
- They assume that the store does what it claims, and don't cover the server library's work, such as
  reading a request and sending a reply.
- They're about calls that return, so they don't rule out a panic or a limit on time or memory. A
  test sends generated requests to look for those, but a very large job can still be refused.
- What's proved for every route starts from an empty store (src/validity.stet). Nothing tests all of
  it again on a data folder that was damaged or edited by hand.
- Rule 7 doesn't keep a file's contents secret from the station, which sent them. It's shown each
  file's SHA-256, and a declaration's reply tells it which blocks are already stored. That's enough
  to work out a stored file's contents, a byte at a time.

### Running the proofs and the tests
```sh
stet prove --thorough
stet test --thorough --scripts
```
Most tests run the server on a simulated network, disk and clock, and AGENTS.md has a map of them. These
scripts run the built server, with a client that shares none of its code:
- test/example.py runs this page's examples.
- test/largest.py sends and revises files of 64 MiB.
- test/packs.py sends the largest packs, and compares what's kept of cut-off ones with what zlib decodes.
- test/small_records.py withdraws 64 MiB that came in records of 48 bytes.
- test/damage.py damages the data, and runs this page's steps to take and restore a backup.
- test/restore.py runs those steps with and without a data folder or a backup.
- test/health.py checks `/healthz` on damage that no request meets, on replaced data and at a limit on
  memory.

slow/smaller_records.py withdraws 64 MiB that came in records of 32 and of 24 bytes. It can take over a
minute, so `stet test --scripts` leaves it out. Run it in an empty folder, with the built server's path in
`PROGRAM` and a free port in `PORT`.

# Reviews

## 2027-01-08, at bf3befe
I found two bugs, both refusals at sizes that are allowed but unusual. I saw no wrong file released,
no acknowledged byte lost and no caller let in by mistake.

### What I tried, on the built server
- 20,000 random steps against a separate model of each byte: declaring, declaring again, uploads,
  packs, wrong bytes, withdrawals, marks, both kinds of plan, paged lists, downloads and kills.
- Each route as a stranger and as the wrong side. Repeats, with and without an `idempotency-key`.
  Declarations, uploads and a withdrawal at once. A second server on the same data.
- Uploads and packs cut off by a close, a reset or a kill, and a declaration that took six minutes to
  arrive. Odd names, paths, headers, offsets and dates. A flipped bit in the stored data.
- 64 MiB files: repetitive ones, sixteen sources, eight searches or thirty downloads at once, and one
  sent as two million records. Backlogs of up to 794,624 gaps.

### Bugs, worst first
**1. A revision that arrived in very many small records can't be withdrawn.**
- Input: declare 64 MiB of random bytes, in blocks of 4,096. Send all but the last 1,000 bytes, in
  order, as packs of 10,000 records of 48 bytes, as a client that makes a record of each line would.
  Every pack gets 200. Then `DELETE /revisions/:id`.
- Right answer: 204. README.md says that the station can withdraw a revision that isn't released, and
  gives no limit on how many packs it came in.
- What it did: after 10 seconds, 422 `over_cpu`, "ask for less at once", though there's no way to ask
  for less. It did the same after a restart, and the revision stayed in the plan's backlog.
- The edge depends on the machine. Records of 32 bytes failed too. With 64 it just succeeded, in 11
  seconds, and with 128 it took 5.

**2. A plan can get 507 at half the backlog that README.md promises.**
- Input: release `z` as 16 zero bytes. Under a name of 200 bytes, declare 50 files, in blocks of 16
  and with `z` in `related`. Each is 8,192 runs of 16 zeros and 16 random bytes, which makes 409,600
  gaps in all. Set one future contact of 3,600 seconds at 125,000 bytes a second. Then `GET /plan`.
- Right answer: 200. README.md says "A plan can cover a backlog of 800,000 gaps", whatever the names
  or the timetable.
- What it did: 507, and the same with `?contacts=1`. With 65 files (532,480 gaps), `?packed=true` got
  507 too. With a name of 63 bytes, the plain plan worked at 655,360 gaps and got 507 at 794,624. With
  `hut.txt`, every plan worked.

### For the owner to decide
I saw each of these. They follow the written rules or a gap that's already named, but could hurt.

1. **One corrupt byte in a revised file costs the whole file, and README.md's cure doesn't help.** I
   changed a byte of a released 200 kB file, and sent its one missing block of 1,024 in a gzipped pack
   with a flipped bit. README.md says that the revision "ends up `failed`, so declare the file again".
   It stayed `receiving` and asked for the other 198,976 bytes, and each new declaration got 200 and
   the same request. It failed only once those were sent, which is eleven minutes at 300 bytes a
   second. Should the station be told to withdraw it first? This bears on NOTES.md's open question.
2. **"Send one, and then declare the others again" misleads when the copies share a name.** I declared
   three near copies of 200,002 bytes under one name, sent the first, and declared the others again in
   order. Both got 201, the old two stayed in the backlog whole, and it grew by 644 bytes. With small
   files and the last one declared again first, `GET /files/:name` gave headquarters the *middle*
   copy. README.md does warn that older contents make a new revision, but doesn't say to keep the
   order and withdraw the old ones.
3. **Damage in an old revision blocks new ones of its name.** With a bit flipped in the older of two
   released revisions, declaring the newer one plus a line got 500. A released revision can't be
   deleted, and restoring a backup loses what came after it. A restart put `/healthz` back to 200.
4. **The station's token can read stored files.** I recovered the digits of `door code 4711` from the
   replies to under 40 declarations. That matters if the token leaks, or if senders mustn't see each
   other's files.
5. **The search can give up on a small file,** where NOTES.md says that it takes a large one. I stored
   200 kB of 16-byte records that each end in their own CRC-32, and declared its last third. In blocks
   of 32,768, it asked for 65,536 of the 66,656 bytes. In blocks of 1,024, it found them all.
6. **A reset just behind an upload's first bytes often drops them,** in 12 of 20 tries with 2,000
   bytes. They're still listed as missing, so it costs only the link's time.

## 2027-01-08, a second review, at 351839e
The code is as it was for the review above, so I looked elsewhere, and didn't try its bugs again. I
found two more, both about damaged or lost data. I saw no wrong file released or downloaded.

### What I tried, on the built server
- Each file of the data folder cut short, emptied or deleted. Files cut short, deleted or replaced while
  in use. Flipped bits in the journal, and in stored bytes that a pack reads or that no request reads.
- README.md's backup and restore, with the data behind a link, under an odd path or gone. A data folder
  from the first version (b321644). Writes that the disk refuses, and SIGTERM during uploads.
- Chunked, pipelined, resumed and form uploads, a link that goes silent, a download that took over two
  minutes, and a plan fetched as its contact went by.
- 2,687 generated odd names, each released, downloaded, marked and listed. A history of 60,000
  revisions, planned into 1,000 contacts.
- 64 MiB files with just the 1 GB that README.md asks for: revised, mismatched at 8,192 gaps, and
  finished after 1.4 million records. Eight downloads or four declarations at once all worked. With
  sixteen or six, some were refused, and the server stayed up.

### Bugs, worst first
**1. Damage can stop every upload while `/healthz` goes on giving 200.**
- Input: declare `log.txt`, of 1 MiB, and upload its first 100 bytes. Release `panel.dxf`, 1 MiB of
  random bytes. Release three random files of 8 MiB, and after each, upload the next 100 bytes of
  `log.txt`. Stop the server, flip a bit of `panel.dxf` as test/damage.py does, and start it again. Go
  on releasing such files, each followed by 100 bytes of `log.txt`. Never ask for `panel.dxf`.
- Right answer: `/healthz` gives 503, at the latest when the damage makes an upload fail. Rule 8 says
  that a server that has met damaged data doesn't say that it's healthy. It needn't look for damage, but
  here it had found it, and requests were failing because of it.
- What it did: from the 13th file on, its log said that a table "is damaged". At the 81st, an upload got
  500 `unsure`. After that every upload, even of 100 bytes, waited 10 seconds and got 503 `unavailable`,
  while declarations still got 201. `/healthz` gave 200 on twenty connections at each of these stages. A
  restart changed nothing. It gave 503 only once I downloaded `panel.dxf`. So the station would lose
  every contact while the monitor showed nothing wrong.
- When uploads stop varies. They stopped after about 650 MiB in two of three runs that kept an old
  revision trickling in, and hadn't after 2,400 MiB in the third. Without the trickle they hadn't after
  12 GiB. In every run the log reported the damage while `/healthz` gave 200. With no flipped bit, all
  300 files went through.

**2. README.md's restore fails when there's no data folder.**
- Input: release a file, stop the server and follow "Taking a backup". Remove the data folder, as when a
  disk is replaced or the backup is taken to a new machine. Follow "Restoring a backup".
- Right answer: the file downloads again. README.md says to copy the backup to another machine, and
  these are its only steps for using one.
- What it did: the steps ended with `mv: cannot stat`, and left the copy in a `data.new-…` folder. The
  server then started on an empty store, the file got 404, and `/healthz` gave 200. The backup is
  unharmed.

### For the owner to decide
1. **A journal that's cut short after a crash loses released files without warning.** I released ten
   small files, killed the server, and cut its journal (`state.0` or `state.1`) at the sixth's bytes. It
   started as usual, and the last four got 404. After a clean stop, a cut journal gives exit code 4.
   README.md tells the station to check what's lost only after a restore.
2. **`/healthz` also gives 200 when the data is replaced under a running server.** I ran the restore
   without stopping it. A declaration then got 503, and the log said that writes were being refused.
   Deleting the `.table` files gave the same log line and the same 200. Should that count as damage?
3. **A form upload is stored, wrapper and all.** `curl -X PUT -F` with a portion of 1,000 bytes got 200,
   and 1,150 bytes counted as uploaded. They can't be replaced, so that revision can never match. A
   gzipped body gets 415 for just that reason. Should `multipart/form-data` get it too?
4. **A download can't be resumed.** A `range` header is ignored, and the whole file comes with 200. That
   matters only if headquarters' own link is poor.

# Reviews

## 2027-01-08, at bf3befe
I found two bugs, both refusals at sizes that are allowed but unusual. I saw no wrong file released,
no acknowledged byte lost and no caller let in by mistake.

### What I tried, on the built server
- 20,000 random steps against a separate model of each byte: declaring, declaring again, uploads,
  packs, wrong bytes, withdrawals, marks, both kinds of plan, paged lists, downloads and kills.
- Each route as a stranger and as the wrong side. Repeats, with and without an `idempotency-key`.
  Declarations, uploads and a withdrawal at once. A second server on the same data.
- Uploads and packs cut off by a close, a reset or a kill, and a declaration that took six minutes to
  arrive. Odd names, paths, headers, offsets and dates. A flipped bit in the stored data.
- 64 MiB files: repetitive ones, sixteen sources, eight searches or thirty downloads at once, and one
  sent as two million records. Backlogs of up to 794,624 gaps.

### Bugs, worst first
**1. A revision that arrived in very many small records can't be withdrawn.**
- Input: declare 64 MiB of random bytes, in blocks of 4,096. Send all but the last 1,000 bytes, in
  order, as packs of 10,000 records of 48 bytes, as a client that makes a record of each line would.
  Every pack gets 200. Then `DELETE /revisions/:id`.
- Right answer: 204. README.md says that the station can withdraw a revision that isn't released, and
  gives no limit on how many packs it came in.
- What it did: after 10 seconds, 422 `over_cpu`, "ask for less at once", though there's no way to ask
  for less. It did the same after a restart, and the revision stayed in the plan's backlog.
- The edge depends on the machine. Records of 32 bytes failed too. With 64 it just succeeded, in 11
  seconds, and with 128 it took 5.

**2. A plan can get 507 at half the backlog that README.md promises.**
- Input: release `z` as 16 zero bytes. Under a name of 200 bytes, declare 50 files, in blocks of 16
  and with `z` in `related`. Each is 8,192 runs of 16 zeros and 16 random bytes, which makes 409,600
  gaps in all. Set one future contact of 3,600 seconds at 125,000 bytes a second. Then `GET /plan`.
- Right answer: 200. README.md says "A plan can cover a backlog of 800,000 gaps", whatever the names
  or the timetable.
- What it did: 507, and the same with `?contacts=1`. With 65 files (532,480 gaps), `?packed=true` got
  507 too. With a name of 63 bytes, the plain plan worked at 655,360 gaps and got 507 at 794,624. With
  `hut.txt`, every plan worked.

### For the owner to decide
I saw each of these. They follow the written rules or a gap that's already named, but could hurt.

1. **One corrupt byte in a revised file costs the whole file, and README.md's cure doesn't help.** I
   changed a byte of a released 200 kB file, and sent its one missing block of 1,024 in a gzipped pack
   with a flipped bit. README.md says that the revision "ends up `failed`, so declare the file again".
   It stayed `receiving` and asked for the other 198,976 bytes, and each new declaration got 200 and
   the same request. It failed only once those were sent, which is eleven minutes at 300 bytes a
   second. Should the station be told to withdraw it first? This bears on NOTES.md's open question.
2. **"Send one, and then declare the others again" misleads when the copies share a name.** I declared
   three near copies of 200,002 bytes under one name, sent the first, and declared the others again in
   order. Both got 201, the old two stayed in the backlog whole, and it grew by 644 bytes. With small
   files and the last one declared again first, `GET /files/:name` gave headquarters the *middle*
   copy. README.md does warn that older contents make a new revision, but doesn't say to keep the
   order and withdraw the old ones.
3. **Damage in an old revision blocks new ones of its name.** With a bit flipped in the older of two
   released revisions, declaring the newer one plus a line got 500. A released revision can't be
   deleted, and restoring a backup loses what came after it. A restart put `/healthz` back to 200.
4. **The station's token can read stored files.** I recovered the digits of `door code 4711` from the
   replies to under 40 declarations. That matters if the token leaks, or if senders mustn't see each
   other's files.
5. **The search can give up on a small file,** where NOTES.md says that it takes a large one. I stored
   200 kB of 16-byte records that each end in their own CRC-32, and declared its last third. In blocks
   of 32,768, it asked for 65,536 of the 66,656 bytes. In blocks of 1,024, it found them all.
6. **A reset just behind an upload's first bytes often drops them,** in 12 of 20 tries with 2,000
   bytes. They're still listed as missing, so it costs only the link's time.

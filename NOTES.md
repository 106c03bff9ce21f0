# Notes

## Rules that must always hold
1. Nobody downloads a file unless its length and its SHA-256 are the declared ones, and a released
   file never changes. Nor does a revision's declaration.
2. When a rebuilt file doesn't match, exactly its reused bytes are asked for afresh. In that revision,
   only an upload or a pack fills them.
3. A file's reused, uploaded and missing bytes add up to its length, and only the missing ones are
   asked for. The others are each stored once, at their own offsets. A plan, packed or not, asks for
   each missing byte once or counts it as unscheduled.
4. Bytes that have been uploaded are never lost or asked for again, and a revision never goes, unless
   the station withdraws that very revision. A withdrawal is all or nothing.
5. A contact is never given more than it can carry, in portions or in packs, and no two contacts
   overlap.
6. No routine byte is scheduled ahead of an urgent one, in portions or in packs.
7. Only the station sends files, and only headquarters downloads them or marks them urgent.
8. The server doesn't say that it's healthy once it has met damaged data, in a request or in its own
   upkeep, or has failed to save any request's change. Damage counts until a restart, and a failed save
   until a restart or until uploaded bytes have been saved. No client can make a sound server unhealthy
   by a mistake or a dropped link.
9. Damaged bytes are never downloaded or reused.
10. A pack, gzipped or not, whole or cut off at any byte, stores just what plain uploads of the ranges
    that arrived would store. No byte lands at another offset.
11. Searching again makes no new revision, and changes no other revision. If it finds nothing, it
    leaves that revision just as it was too.
12. A request that gets 415 stores nothing.

## Other rules
### Names and marks
- Names are compared byte for byte, so case and the way that an accent is encoded both count.
- A name's newest revision is the one declared last, whichever finished last.
- An urgent mark is on a name, even one that no file has yet. Every unfinished revision of that name
  goes first, now or later, until the mark is cleared.

### Searching
- A declaration searches at most 16 revisions: the newest of each related name, then the next newest
  of each, and so on. Unfinished and failed ones count. When it searches again, they're chosen as if
  the revision itself weren't there.
- A search finds every block that those revisions hold, unless it wastes 128 MiB of hashing in one of
  them on windows that only share a block's CRC-32. It then looks only in the likeliest places, and asks
  for any block that it misses. That takes a file of an odd kind, but with large blocks it needn't be a
  large file. It happened on 200 kB of records that each end in their own CRC-32, in blocks of 32,768.
- Reused ranges that touch are joined, even if different searches found them, so a mismatch asks for
  them as one.
- A file that needs no uploads, because it's empty or all reused, is checked as it's declared.

### Uploads and packs
- An upload may cover any range of the file, at any time: the plan is advice. Bytes that aren't
  missing are ignored, even if they differ from the stored ones.
- A plain upload that starts past the file's end gets 400, and one that would run past it gets 413. If
  it has no `content-length`, what arrived before that may have been stored.
- A plain upload with any `content-encoding` but `identity` gets 415, and one whose `content-range`
  doesn't start at the path's offset gets 400.
- An upload or a pack that has two `content-type` headers gets 400.
- A file is checked as soon as its last missing byte is stored, even in the middle of an upload or a
  pack. After a mismatch, later records fill the bytes that are asked for afresh, and so does any of
  the same upload or record that the server hadn't yet read.
- A pack's body is limited only by its records, which have to be good even if its revision is already
  released or failed.
- A pack's gzip data may have several members, and zeros after the last. Anything else after it is
  corrupt, and an empty body is gzip data that's cut short.
- If a connection is reset before the server has begun on its upload, those bytes stay missing.

### Planning
- The plan is worked out afresh each time. A contact that has begun counts only the time that's
  left, and what a contact didn't carry moves to the next.
- The plan counts only uploads, so leave time out of the timetable for declarations and for fetching
  the plan.
- Among revisions that are equally urgent, the one declared first goes first.
- A contact has to start before the year 10000. Its rate and its overhead are each at most a billion.

### Health
- A change that runs out of time makes the server unhealthy only if the store had saved nothing while
  it waited its last 20 seconds, which means a hung disk. An upload has no time limit of its own, so it
  counts whenever the store takes 30 seconds to get to it.
- A declaration counts as one that can't be saved if a hung disk stops its search with 504. A download
  that a hung disk stops doesn't.

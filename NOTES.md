# Notes

## Open questions
- Should `/healthz` give 503 while a change waits for a disk that never finishes a sync? The request
  waits as long as the disk does, and doesn't fail. The ticket names only failures, so it gives 200.
  The log warns of it every 30 seconds.

## Rules that must always hold
1. Nobody downloads a file unless its length and its SHA-256 are the declared ones, and a released
   file never changes. Nor does a revision's declaration.
2. When a rebuilt file doesn't match, exactly its reused bytes are asked for afresh. In that revision,
   only an upload or a pack fills them.
3. A file's reused, uploaded and missing bytes add up to its length, and only the missing ones are
   asked for. The others are each stored once, at their own offsets. A plan, packed or not, asks for
   each missing byte once or counts it as unscheduled.
4. Bytes that have been uploaded are never lost or asked for again, unless the electrician withdraws
   the revision. A revision and its uploaded bytes go only when the station withdraws that very one.
   A withdrawal is all or nothing.
5. A contact is never given more than it can carry, in portions or in packs, and no two contacts
   overlap.
6. No routine byte is scheduled ahead of an urgent one, in portions or in packs.
7. Only the station sends files, and only headquarters downloads them or marks them urgent.
8. A server that has met damaged data, in a request or in its own upkeep, doesn't say that it's healthy.
9. Damaged bytes are never downloaded or reused.
10. A pack, gzipped or not, whole or cut off at any byte, stores just what plain uploads of the ranges
    that arrived would store. No byte lands at another offset.
11. Searching again makes no new revision, and changes no other revision.
12. A search that finds nothing leaves the revision just as it was.
13. A request that gets 415 stores nothing.
14. Once the store has failed to save any request's change, the server doesn't say that it's healthy
    until it has saved uploaded bytes or restarted.
15. No client can make a sound server unhealthy by a mistake or a dropped link.

## Other rules
- An urgent mark is on a file's name. Every unfinished revision of that name goes first, now or
  later, until the mark is cleared.
- A file that doesn't match when nothing in it is reused is marked `failed`. Its bytes are kept, and
  declaring the file again reuses each block that arrived intact.
- A new revision doesn't replace an unfinished one. Both are scheduled until the electrician
  withdraws one.
- The related files are the revisions of the same name, and of any names that the declaration lists
  in `related`.
- The station may learn what a stored file holds from its declarations' replies, since it sent the
  file.
- A declaration searches at most 16 revisions: the newest of each related name, then the next newest
  of each, and so on. Unfinished and failed ones count. When it searches again, they're chosen as if
  the revision itself weren't there.
- A search finds every block that those revisions hold, unless it wastes 128 MiB of hashing in one of
  them on windows that only share a block's CRC-32. That takes a large file of an odd kind, such as
  records that each end in their own CRC-32. It then looks only in the likeliest places, and asks for
  any block that it misses.
- Declaring the length and SHA-256 of a name's newest revision carries on with that revision (200,
  where a new one gets 201), unless it has failed. If it's `receiving` and has had no mismatch, the
  server searches again, with this declaration's `block_size`, `blocks` and `related`. It searches at
  no other time.
- Searching again reuses just the missing bytes of the blocks that it finds. Bytes that were uploaded
  or reused before stay as they are. Reused ranges that touch are joined, so a mismatch asks for them
  as one.
- A revision that an older server stored keeps any bytes that it reused after a mismatch. If it
  mismatches again, `requested_afresh_bytes` counts only the latest.
- A file that needs no uploads, because it's empty or all reused, is checked as it's declared.
- An upload may cover any range of the file, at any time: the plan is advice. Bytes that aren't
  missing are ignored, even if they differ from the stored ones.
- A plain upload that starts past the file's end gets 400, and one that would run past it gets 413. If
  it has no `content-length`, what arrived before that may have been stored.
- A plain upload's body is the file's own bytes. One with a `content-encoding`, such as gzip, gets
  415, and one whose `content-range` doesn't start at the path's offset gets 400.
- An upload or a pack that has two `content-type` headers gets 400.
- A file is checked as soon as its last missing byte is stored, even in the middle of an upload or a
  pack. After a mismatch, later records fill the bytes that are asked for afresh, and so does any of
  the same upload or record that the server hadn't yet read.
- A pack's records have to be good even if its revision is already released or failed.
- A pack's body has no size limit of its own.
- A pack's gzip data may have several members, and zeros after the last. Anything else after it is
  corrupt, and an empty body is gzip data that's cut short.
- If a connection is reset before the server has begun on its upload, those bytes stay missing.
- The plan is worked out afresh each time. A contact that has begun counts only the time that's
  left, and what a contact didn't carry moves to the next.
- The plan doesn't join gaps, and unless it's packed, each costs a whole upload's overhead. So many
  small gaps can take longer than the whole file would. A client may send one upload that spans them.
- The plan counts only uploads, so leave time out of the timetable for declarations and for fetching
  the plan.
- Among revisions that are equally urgent, the one declared first goes first.
- A name's newest revision is the one declared last, whichever finished last.
- Names are compared byte for byte, so case and the way that an accent is encoded both count.
- A name can be marked urgent before any file has it.
- A contact has to start before the year 10000. Its rate and its overhead are each at most a billion.
- A change that runs out of time makes the server unhealthy only if the store had saved nothing while
  it waited its last 20 seconds, which means a hung disk. An upload has no time limit of its own, so it
  counts whenever the store takes 30 seconds to get to it.
- A declaration counts as one that can't be saved if a hung disk stops its search with 504. A download
  that a hung disk stops doesn't.
- Nothing expires, and a released revision can't be deleted. There's no quota.

# Notes

## Open questions
- **What does an engineer mark as urgent?** The spec could mean a finished file or one that's on its
  way. The mark is on the file's name, so it covers both: every unfinished revision of that name goes
  first, now or later, until the mark is cleared.
- **What if a file still doesn't match once nothing in it is reused?** Asking again could waste every
  contact, so the revision is marked `failed`. Its bytes are kept, and declaring the file again
  reuses each block that arrived intact.

## Rules that must always hold
1. Nobody downloads a file unless its length and its SHA-256 are the declared ones, and a released
   file never changes.
2. When a rebuilt file doesn't match, exactly its reused bytes are asked for afresh.
3. A file's reused, uploaded and missing bytes add up to its length, and only the missing ones are
   asked for.
4. Bytes that have been uploaded are never lost or asked for again, unless the electrician withdraws
   the revision.
5. A contact is never given more than it can carry.
6. No routine byte is scheduled ahead of an urgent one.
7. Only the station sends files, and only headquarters downloads them or marks them urgent.

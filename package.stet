stet 55 sha384:26ddffcae810c9e652173bd82c143449b901fbec22662ef3d37be99e9c436ea6b13803723d2f2c6d0cbd96cded67af8a

// All that this program may access. If its code needs more, stet check says what to add.
limits src/main.stet
  may listen on ($HOST or 127.0.0.1):($PORT or 8080)
  may read $BACKUP_SENT
  // `including` lets an operator link a subfolder to another disk, which they name in MORE_DATA.
  may edit ($DATA or data) including $MORE_DATA
  // A draft holds stored bytes, which mustn't reach a reply.
  only src/reuse may use src/blocks.Search.drafted_bytes
  // /healthz has to hear of each change that a request can't save.
  only src/health may use saved_state.Database.write, saved_state.Database.change
  // src/damage_watch mustn't lower its counter. These two only let the library lower its own.
  only src/main, src/withdrawal may use net.ProcessCounters.give
  // Skipping a rule's proof is for the tests that break one on purpose.
  nobody may use saved_state.Tx.skip_proof

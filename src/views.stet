// How a revision is shown to a client.
import error
import json { Json }
import ./revision { Status }
import ./state { State }

pub data Range is Json { offset: Int, length: Int }

pub data RevisionView is Json {
  id: Text,
  name: Text,
  length: Int,
  sha256: Text,
  declared_at: Moment,
  status: Status,
  urgent: Bool,
  reused_bytes: Int,
  uploaded_bytes: Int,
  missing_bytes: Int,
  requested_afresh_bytes: Int,
  missing: List<Range>? = none,
}

// This leaves out the missing ranges, which can be a long list to send over the link.
pub fn summary(state: State, id: Str) -> RevisionView {
  revision = error.found(state.revisions.get(id))
  RevisionView {
    id,
    name: revision.declared.name,
    length: revision.declared.length,
    sha256: revision.declared.sha256,
    declared_at: revision.declared_at,
    status: revision.status,
    urgent: state.urgent.has(revision.declared.name),
    reused_bytes: revision.ledger.reused_bytes(),
    uploaded_bytes: revision.ledger.uploaded_bytes,
    missing_bytes: revision.ledger.missing_bytes(),
    requested_afresh_bytes: revision.requested_afresh_bytes,
  }
}

pub fn in_full(state: State, id: Str) -> RevisionView {
  gaps = error.found(state.revisions.get(id)).ledger.missing
  missing = gaps.map(gap => Range { offset: gap.start, length: gap.size() })
  RevisionView { ..summary(state, id), missing }
}

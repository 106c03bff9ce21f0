// Decides what /healthz says. Every route makes its change through this module, which remembers
// whether the store is saving them.
import error
import tasks
import server/http { Request, Response, SignedIn }
import server/saved_state
import ./damage_watch { has_met_damage, note_damage, reporting_damage }
import ./state { database, State }

pub fn is_good() -> Bool { Health.is_saving() and not has_met_damage() }

// ## What's known of the saves so far

pub locked port Health = Findings {
  note_failed_save,
  failed_saves,
  note_save,
  note_progress,
  stalled_for,
  is_saving,
}

pub type Findings {
  failures: Int = 0,
  // How many of those came before an upload that was saved.
  failures_overcome: Int = 0,
  // When the store last got through a request's change.
  progress_at: MonotonicTime? = none,
}

pub fn Findings.new() -> Findings { Findings {} }

fn Findings.note_failed_save(edit self) { @failures += 1 }

fn Findings.failed_saves(self) -> Int { @failures }

// Saves are noted in any order, so one says nothing about a failure that came after it began.
fn Findings.note_save(edit self, failed_before: Int) {
  @failures_overcome = max(@failures_overcome, failed_before)
}

fn Findings.note_progress(edit self, now: MonotonicTime) { @progress_at = now }

// How long the store has gone without getting through a change, while one waited from `began`.
fn Findings.stalled_for(self, began: MonotonicTime, now: MonotonicTime) -> Duration {
  now - max(began, @progress_at else began)
}

fn Findings.is_saving(self) -> Bool { @failures_overcome == @failures }

// ## What counts as a failed save

// What failed: a change that stores uploaded bytes, another change, or the request as a whole.
type Attempt = upload | change(began: MonotonicTime) | request(may_write: Bool)

// A request that's stopped at its own limit on memory or CPU time skips its `catch` blocks, so it
// comes here only as a whole request.
fn is_failed_save(attempt: Attempt, failure: error.Error) -> Bool {
  match attempt {
    // An upload has no time limit of its own, so any timeout is the store's.
    :upload => failure.status >= 500
    :change(began) => failure.status >= 500 and not is_own_time_limit(failure, began)
    // A write's own time limit gives 503, so 504 means that the disk hung as it was read.
    :request(may_write) => may_write and failure.status == 504
  }
}

// The store gives the same error whether a request's time went on its own work, on waiting its turn
// or on a disk that hung. But it lets no change hold up the others for over 10 s, so only a hung
// disk stalls it for twice that.
fn is_own_time_limit(failure: error.Error, began: MonotonicTime) -> Bool {
  failure.cause is :slow
    and tasks.is_canceled()
    and Health.stalled_for(began, Clock.monotonic()) < 20s
}

fn note_if_failed_save(attempt: Attempt, failure: error.Error) {
  if is_failed_save(attempt, failure) { Health.note_failed_save() }
}

// ## What the routes call

// Every route's failures are answered here, even if the client has gone.
pub fn answer_failure(request: Request, failure: error.Error) -> Response {
  if failure.cause is :damaged { note_damage() }
  note_if_failed_save(:request(request.may_write()), failure)
  http.coded_errors(request, failure)
}

// Makes the change of any route but an upload. One that's saved doesn't make up for a failed save,
// since it says nothing of whether a file would fit.
pub fn write_change(
  request: Request,
  by: SignedIn<Text>,
  change: saved_state.Edit<State, Response>,
) -> Response {
  began = Clock.monotonic()
  reply = database.write(request, by, change) catch failure {
    note_if_failed_save(:change(began), failure)
    fail failure
  }

  if reply.status < 400 { Health.note_progress(Clock.monotonic()) }
  reply
}

// Makes one of the many changes of an upload or a pack. It makes up for earlier failed saves if
// `change` returns that it stored bytes. One that stores none can succeed on a disk that has
// failed.
pub fn save_upload(by: SignedIn<Text>, change: saved_state.Edit<State, Bool>) {
  reporting_damage(() => {
    failed_before = Health.failed_saves()
    has_stored = database.change(by, change) catch failure {
      note_if_failed_save(:upload, failure)
      fail failure
    }

    Health.note_progress(Clock.monotonic())
    if has_stored { Health.note_save(failed_before) }
  })
}

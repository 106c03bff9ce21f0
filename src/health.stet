// Remembers whether the server has met damaged data since it started, and whether it can save
// changes.
import error
import net { ProcessCounters }
import runtime
import serving
import system
import tasks
import server/http { Request, Response, SignedIn }
import server/saved_state
import ./state { database, State }

pub locked port Health = Findings {
  note_damage,
  note_failed_save,
  failed_saves,
  note_save,
  note_progress,
  stalled_for,
  is_good,
}

pub type Findings {
  has_met_damage: Bool = false,
  failures: Int = 0,
  // How many of those came before an upload that was saved.
  failures_overcome: Int = 0,
  // When the store last got through a request's change.
  progress_at: MonotonicTime? = none,
}
  claim every method { @has_met_damage or not old @has_met_damage }

pub fn Findings.new() -> Findings { Findings {} }

fn Findings.note_damage(edit self) { @has_met_damage = true }

fn Findings.note_failed_save(edit self) { @failures += 1 }

fn Findings.failed_saves(self) -> Int { @failures }

// Saves are noted in any order, so one says nothing about a failure that came after it began.
fn Findings.note_save(edit self, failed_before: Int) {
  @failures_overcome = max(@failures_overcome, failed_before)
}

fn Findings.note_progress(edit self, now: MonotonicTime) { @progress_at = now }

// How long the store has gone without getting through a change, while one waited from `began`.
fn Findings.stalled_for(self, began: MonotonicTime, now: MonotonicTime) -> Duration {
  now - max(began, @progress_at else began)
}

fn Findings.is_good(self) -> Bool { not @has_met_damage and @failures_overcome == @failures }

// The store may log while it holds a lock, when `Health` can't be called. A counter needs none.
const logged_damage = serving.Counters.new(1).id(0)

pub fn is_good() -> Bool {
  Health.is_good() and ProcessCounters.count(logged_damage) == 0
}

// The store tells only its log of damage that it finds as it merges its files, so this reads each
// line on its way there.
pub data WatchedLog {}

pub WatchedLog is Log {
  forward is_enabled

  fn line(self, line: LogLine) {
    note_if_damage(line)
    Log.line(line)
  }

  fn record(self, record: system.LogRecord) {
    note_if_damage(record.message)
    Log.record(record)
  }
}

// Other lines may quote a client, who mustn't be able to make the server unhealthy.
fn note_if_damage(line: Str) {
  is_damage = line.starts_with("store: ")
    and (line.contains(" is damaged") or line.contains(".table couldn't be read from the disk"))
  if is_damage and ProcessCounters.take(logged_damage, 1, limit: 1) {
    ProcessCounters.keep(logged_damage, 1)
  }
}

// ## Failed saves

// What failed: a change that stores uploaded bytes, another change, or the request as a whole.
type Attempt = upload | change(began: MonotonicTime) | request(may_write: Bool)

// A request that's stopped at its own limit on memory or CPU time skips its `catch` blocks, so it
// comes here only as a whole request.
fn is_failed_save(attempt: Attempt, failure: error.Error) -> Bool {
  match attempt {
    // An upload has no time limit of its own, so any timeout is the store's.
    :upload => failure.status >= 500
    :change(began) => failure.status >= 500 and not is_own_time_limit(failure, began)
    // A write's own time limit gives 503, so 504 means that the disk hung as it was read.
    :request(may_write) => may_write and failure.status == 504
  }
}

// The store gives the same error whether a request's time went on its own work, on waiting its turn
// or on a disk that hung. But it lets no change hold up the others for over 10 s, so only a hung
// disk stalls it for twice that.
fn is_own_time_limit(failure: error.Error, began: MonotonicTime) -> Bool {
  failure.cause is :slow
    and tasks.is_canceled()
    and Health.stalled_for(began, Clock.monotonic()) < 20s
}

fn note_if_failed_save(attempt: Attempt, failure: error.Error) {
  if is_failed_save(attempt, failure) { Health.note_failed_save() }
}

// ## What the routes call

// Every route's failures are answered here, even if the client has gone.
pub fn answer_failure(request: Request, failure: error.Error) -> Response {
  if failure.cause is :damaged { Health.note_damage() }
  note_if_failed_save(:request(request.may_write()), failure)
  http.coded_errors(request, failure)
}

// Makes the change of any route but an upload. One that's saved doesn't make up for a failed save,
// since it says nothing of whether a file would fit.
pub fn write_change(
  request: Request,
  by: SignedIn<Text>,
  change: saved_state.Edit<State, Response>,
) -> Response {
  began = Clock.monotonic()
  reply = database.write(request, by, change) catch failure {
    note_if_failed_save(:change(began), failure)
    fail failure
  }

  if reply.status < 400 { Health.note_progress(Clock.monotonic()) }
  reply
}

// Makes one of the many changes of an upload or a pack. It makes up for earlier failed saves if
// `change` returns that it stored bytes. One that stores none can succeed on a disk that has
// failed.
pub fn save_upload(by: SignedIn<Text>, change: saved_state.Edit<State, Bool>) {
  reporting_damage(() => {
    failed_before = Health.failed_saves()
    has_stored = database.change(by, change) catch failure {
      note_if_failed_save(:upload, failure)
      fail failure
    }

    Health.note_progress(Clock.monotonic())
    if has_stored { Health.note_save(failed_before) }
  })
}

// The store stops a request that reads damaged bytes. The server library reports that as damage,
// unless the request has already saved something, when it says only that the outcome is unsure. So
// a route that uses the store again after a change has to do so in here. The same goes for a read
// that takes too long.
pub fn reporting_damage(work: concurrent fn() fails error.Error) {
  has_saved_nothing = runtime.read(:acted) == 0
  if has_saved_nothing { return work() }

  tasks.isolated(count_frozen: false, work) catch tasks.StopReport(stop) {
    if stop.code == "damaged_row" {
      fail error.failed("saved rows can't be read, because they're damaged", :damaged, :store)
    }

    if stop.code == "server.rows_unread" {
      fail error.new(504, "the data on disk couldn't be read in time")
    }

    Log.line("a request was stopped after it had saved: {stop}")
    fail error.new_with_cause(500, "it failed", :unknown)
  }
}

// Remembers whether the server has met damaged data since it started.
import error
import net { ProcessCounters }
import runtime
import serving
import system
import tasks
import server/http

pub locked port Health = Findings { note_damage, is_good }

pub type Findings { has_met_damage: Bool = false }
  claim every method { @has_met_damage or not old @has_met_damage }

pub fn Findings.new() -> Findings { Findings {} }

fn Findings.note_damage(edit self) { @has_met_damage = true }

fn Findings.is_good(self) -> Bool { not @has_met_damage }

// The store may log while it holds a lock, when `Health` can't be called. A counter needs none.
const logged_damage = serving.Counters.new(1).id(0)

pub fn is_good() -> Bool {
  Health.is_good() and ProcessCounters.count(logged_damage) == 0
}

// The store tells only its log of damage that it finds as it merges its files, so this reads each
// line on its way there.
pub data WatchedLog {}

pub WatchedLog is Log {
  forward is_enabled

  fn line(self, line: LogLine) {
    note_if_damage(line)
    Log.line(line)
  }

  fn record(self, record: system.LogRecord) {
    note_if_damage(record.message)
    Log.record(record)
  }
}

// Other lines may quote a client, who mustn't be able to make the server unhealthy.
fn note_if_damage(line: Str) {
  is_damage = line.starts_with("store: ")
    and (line.contains(" is damaged") or line.contains(".table couldn't be read from the disk"))
  if is_damage and ProcessCounters.take(logged_damage, 1, limit: 1) {
    ProcessCounters.keep(logged_damage, 1)
  }
}

// Every route's failures are answered here, even if the client has gone.
pub fn answer_failure(request: http.Request, failure: error.Error) -> http.Response {
  if failure.cause is :damaged { Health.note_damage() }
  http.coded_errors(request, failure)
}

// The store stops a request that reads damaged bytes. The server library reports that as damage,
// unless the request has already saved something, when it says only that the outcome is unsure. So
// a route that uses the store again after a change has to do so in here.
pub fn reporting_damage(work: concurrent fn() fails error.Error) {
  has_saved_nothing = runtime.read(:acted) == 0
  if has_saved_nothing { return work() }

  tasks.isolated(count_frozen: false, work) catch tasks.StopReport(stop) {
    if stop.code == "damaged_row" {
      fail error.failed("saved rows can't be read, because they're damaged", :damaged, :store)
    }

    Log.line("a request was stopped after it had saved: {stop}")
    fail error.new_with_cause(500, "it failed", :unknown)
  }
}

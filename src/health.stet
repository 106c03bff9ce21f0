// Remembers whether any request has met damaged data since the server started.
import error
import runtime
import tasks
import server/http

pub locked port Health = Findings { note_damage, is_good }

pub type Findings { has_met_damage: Bool = false }
  claim every method { @has_met_damage or not old @has_met_damage }

pub fn Findings.new() -> Findings { Findings {} }

fn Findings.note_damage(edit self) { @has_met_damage = true }

fn Findings.is_good(self) -> Bool { not @has_met_damage }

// Every route's failures are answered here, even if the client has gone.
pub fn answer_failure(request: http.Request, failure: error.Error) -> http.Response {
  if failure.cause is :damaged { Health.note_damage() }
  http.coded_errors(request, failure)
}

// The store stops a request that reads damaged bytes. The server library reports that as damage,
// unless the request has already saved something, when it says only that the outcome is unsure. So
// a route that uses the store again after a change has to do so in here.
pub fn reporting_damage(work: concurrent fn() fails error.Error) {
  has_saved_nothing = runtime.read(:acted) == 0
  if has_saved_nothing { return work() }

  tasks.isolated(count_frozen: false, work) catch tasks.StopReport(stop) {
    if stop.code == "damaged_row" {
      fail error.failed("saved rows can't be read, because they're damaged", :damaged, :store)
    }

    Log.line("a request was stopped after it had saved: {stop}")
    fail error.new_with_cause(500, "it failed", :unknown)
  }
}

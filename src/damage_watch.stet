// Hears of damaged data, and remembers whether the server has met any since it started.
import error
import net { ProcessCounters }
import runtime
import serving
import system
import tasks

// It's 1 once damage has been met. The store may log damage while it holds a lock, when no other
// lock can be taken, and a counter needs none.
const damage_met = serving.Counters.new(1).id(0)

pub fn has_met_damage() -> Bool { ProcessCounters.count(damage_met) > 0 }

pub fn note_damage() {
  claim ProcessCounters.take(damage_met, 1, 1) called

  // A counter falls only if a task ends without keeping what it took, or by `give`, which
  // package.stet denies this module.
  claim after ProcessCounters.take(counter, amount, _) returned true {
    ProcessCounters.keep(counter, amount) called
  }

  if ProcessCounters.take(damage_met, 1, limit: 1) { ProcessCounters.keep(damage_met, 1) }
}

// The store tells only its log of damage that it finds as it merges its files, so this reads each
// line on its way there.
pub data WatchedLog {}

pub WatchedLog is Log {
  forward is_enabled

  fn line(self, line: LogLine) {
    if tells_of_damage(line) { note_damage() }
    Log.line(line)
  }

  fn record(self, record: system.LogRecord) {
    if tells_of_damage(record.message) { note_damage() }
    Log.record(record)
  }
}

// Other lines may quote a client, who mustn't be able to make the server unhealthy.
fn tells_of_damage(line: Str) -> Bool {
  line.starts_with("store: ")
    and (line.contains(" is damaged") or line.contains(".table couldn't be read from the disk"))
}

// The store stops a request that reads damaged bytes. The server library reports that as damage,
// unless the request has already saved something, when it says only that the outcome is unsure. So
// a route that uses the store again after a change has to do so in here. The same goes for a read
// that takes too long.
pub fn reporting_damage(work: concurrent fn() fails error.Error) {
  has_saved_nothing = runtime.read(:acted) == 0
  if has_saved_nothing { return work() }

  tasks.isolated(count_frozen: false, work) catch tasks.StopReport(stop) {
    if stop.code == "damaged_row" {
      fail error.failed("saved rows can't be read, because they're damaged", :damaged, :store)
    }

    if stop.code == "server.rows_unread" {
      fail error.new(504, "the data on disk couldn't be read in time")
    }

    Log.line("a request was stopped after it had saved: {stop}")
    fail error.new_with_cause(500, "it failed", :unknown)
  }
}

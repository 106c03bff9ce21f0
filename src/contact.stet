// A satellite window, and how much it can carry.
import json { Json }

const year_10_000 = Moment.from_seconds(253_402_300_800)

// Sums of times are clamped, so a contact near the last Moment would end before its seconds were
// up.
pub type Start = Moment where it < year_10_000, "must be before the year 10000"

pub type Seconds = Int where 1 <= it <= 86_400
pub type BytesPerSecond = Int where 1 <= it <= 1_000_000_000
pub type Overhead = Int where 0 <= it <= 1_000_000_000

pub data Contact is Json {
  starts_at: Start,
  seconds: Seconds,
  bytes_per_second: BytesPerSecond,
  // What each upload costs besides its body: its headers, and any wait for the reply.
  overhead_bytes: Overhead = 512,
}

pub fn Contact.ends_at(self) -> Moment {
  claim result > @starts_at and (result - @starts_at).micros() == @seconds * 1_000_000

  @starts_at + 1s * @seconds
}

// Returns how many bytes can be sent in what's left of the contact.
pub fn Contact.capacity(self, now: Moment) -> Size {
  claim result <= @seconds * @bytes_per_second
  claim if now <= @starts_at { result == @seconds * @bytes_per_second }
  claim result * 1_000 <= max((@ends_at() - now).ms(), 0) * @bytes_per_second
  claim if now > @starts_at {
    (result + 1) * 1_000 > (@ends_at() - now).ms() * @bytes_per_second
  }

  if now <= @starts_at { return @seconds * @bytes_per_second }
  if now >= @ends_at() { return 0 }
  (@ends_at() - now).ms() * @bytes_per_second / 1_000
}

pub spec fn overlap(a: Contact, b: Contact) -> Bool {
  a.starts_at < b.ends_at() and b.starts_at < a.ends_at()
}

// The station has one link, so contacts that overlapped would count the same time twice.
pub fn any_overlap(contacts: [Contact]) -> Bool {
  claim result == any j in 0..contacts.size {
    any i in 0..j { overlap(contacts[i], contacts[j]) }
  }

  in_order = contacts.sorted_by(it => it.starts_at)
  for i in 1..in_order.size {
    invariant every later in 0..min(i, in_order.size) {
      every earlier in 0..later { in_order[earlier].ends_at() <= in_order[later].starts_at }
    }

    if in_order[i].starts_at < in_order[i - 1].ends_at() { return true }
  }

  false
}

fn minute_from(offset: Duration) -> Contact {
  Contact { starts_at: Moment.epoch() + offset, seconds: 60, bytes_per_second: 300 }
}

test "only the time that's left counts" {
  (elapsed, capacity) =
    each((-1h, 18_000), (0s, 18_000), (20s, 12_000), (59_995ms, 1), (60s, 0), (1h, 0))
  expect minute_from(0s).capacity(Moment.epoch() + elapsed) == capacity
}

test "contacts may touch, but not overlap" {
  expect not any_overlap([]) and not any_overlap([minute_from(60s), minute_from(0s)])
  expect any_overlap([minute_from(59s), minute_from(1h), minute_from(0s)])
  expect any_overlap([minute_from(0s), minute_from(0s)])
}

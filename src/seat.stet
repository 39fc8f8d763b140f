// The relay has one seat for the handle and one for the arm. A device keeps its seat for as long as
// it keeps talking.
import ./protocol { Micros }

pub type Seat {
  pub readonly nonce: u64,
  pub readonly ticket: u64,
  pub readonly heard_at: Micros,
  pub readonly stale_after: Micros,
}

pub fn Seat.new(nonce: u64, ticket: u64, now: Micros, stale_after: Micros) -> Seat {
  Seat { nonce, ticket, heard_at: now, stale_after }
}

pub fn Seat.is_held(self, now: Micros) -> Bool { @is_recent(@heard_at, now) }

fn Seat.is_recent(self, time: Micros, now: Micros) -> Bool {
  time <= now and now - time <= @stale_after
}

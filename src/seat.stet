// The relay has one seat for the handle and one for the arm. A device keeps its seat for as long as
// its samples keep being accepted.
import net { Peer }
import ./protocol { Kind, Micros, Sample }

pub type Seat {
  pub readonly kind: Kind,
  pub readonly nonce: u64,
  pub readonly dialed_from: Peer,
  pub readonly ticket: u64,
  pub readonly sequence: u64 = 0,  // Of the latest sample that was accepted.
  pub readonly heard_at: Micros,
  pub readonly stale_after: Micros,
}

pub fn Seat.new(
  kind: Kind,
  nonce: u64,
  dialed_from: Peer,
  ticket: u64,
  now: Micros,
  stale_after: Micros,
) -> Seat {
  Seat { kind, nonce, dialed_from, ticket, heard_at: now, stale_after }
}

pub fn Seat.is_held(self, now: Micros) -> Bool { @is_recent(@heard_at, now) }

// Returns false for a duplicate, for a sample that a later one has overtaken, and for one that may
// be too old. A sample was made after the reply that it echoes, which bounds its age with no need
// for the two clocks to agree.
pub fn Seat.accept(edit self, sample: Sample, now: Micros) -> Bool {
  if sample.sequence <= @sequence or not @is_recent(sample.echo, now) { return false }
  @sequence = sample.sequence
  @heard_at = now
  true
}

fn Seat.is_recent(self, time: Micros, now: Micros) -> Bool {
  time <= now and now - time <= @stale_after
}

// The relay's rules: what each request does, and how it's answered. Nothing here waits or uses a
// port.
import ./protocol { Micros, Reply, Request, Role }
import ./seat { Seat }

pub data Settings { stale_after: Micros }

pub type Link { pub readonly settings: Settings, handle_seat: Seat? = none, arm_seat: Seat? = none }

pub fn Link.new(settings: Settings) -> Link { Link { settings } }

// `new_ticket` is a random number, which is used if the request is given a seat.
pub fn Link.receive(edit self, request: Request, now: Micros, new_ticket: u64) -> Reply {
  match request {
    :hello(role, nonce) => @greet(role, nonce, now, new_ticket)
  }
}

// The seat, if a device holds it now.
pub fn Link.seat(self, role: Role, now: Micros) -> Seat? {
  held = try match role {
    :handle => @handle_seat
    :arm => @arm_seat
  }

  if held.is_held(now) { held } else { none }
}

fn Link.greet(edit self, role: Role, nonce: u64, now: Micros, new_ticket: u64) -> Reply {
  if @seat(role, now) is some(held) {
    return if held.nonce == nonce { :welcome(nonce, held.ticket, now) } else { :busy(nonce) }
  }

  given = Seat(nonce, new_ticket, now, @settings.stale_after)
  match role {
    :handle => @handle_seat = given
    :arm => @arm_seat = given
  }

  :welcome(nonce, new_ticket, now)
}

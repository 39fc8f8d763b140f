// The datagrams that the devices and the relay exchange. README.md has their layout.
//
// No reply is larger than the request that it answers, so a forged sender's address can't turn the
// relay into an amplifier.
must not panic

import cursor { Cursor }
import ./vector { Vector }

const magic = "FFR"

pub const max_datagram_size = 92

// Microseconds on the relay's own clock, which starts with it and never goes back.
pub type Micros = u64

pub type Role = handle | arm

// What a device dials in as. A budgeting handle softens its own forces.
pub table Kind     | role: Role | letter: u8 {
  handle           | :handle    | 'H'
  budgeting_handle | :handle    | 'G'
  arm              | :arm       | 'A'
}

// What a device measured at one moment.
pub data Sample {
  ticket: u64,
  sequence: u64,  // Counts up from 1 after each welcome.
  echo: Micros,   // The time in the latest reply that the device has seen.
  position: Vector,
  force: Vector,  // What the handle put on the hand, or the world on the arm.
}

// The handle numbers its grips, so that a release shows even if every sample of it is lost.
pub type Grip = u32

pub const disengaged: Grip = 0

// A budgeting handle's running totals.
pub data Totals {
  given: u64 = 0,     // The energy that the hand has given.
  taken: u64 = 0,     // The energy that it has taken.
  softened: u64 = 0,  // How many steps the handle has softened.
}

// What a budgeting handle adds to a sample.
pub data Report {
  asked: Vector,  // The step's force, before the handle softened it.
  totals: Totals,
}

pub type Request =
  | hello(kind: Kind, nonce: u64)  // A new nonce for each dial-in tells it from a repeat.
  | handle(Sample, Grip, Report?)
  | arm(Sample)

// Says which sample a reply answers, and when.
pub data Stamp { ticket: u64, sequence: u64, time: Micros }

// Why the handle gets the force that it does.
pub table Feel | code: u8 {
  unchanged    | 0
  softened     | 1
  disengaged   | 2
  no_arm       | 3
  cut_out      | 4
}

// Only a budgeting handle's force has a budget, which is what its `taken` may rise to.
pub type Reply =
  | welcome(nonce: u64, ticket: u64, time: Micros)
  | busy(nonce: u64)
  | unseated(ticket: u64)
  | force(stamp: Stamp, force: Vector, feel: Feel, budget: u64?)
  | target(Stamp, Vector)

pub data Malformed {}

// A hello is padded to the size of a welcome.
const hello_padding = 16

pub fn Request.encode(self) -> List<u8> {
  match self {
    :hello(kind, nonce) => packet(kind.letter, [nonce]) + List.filled(hello_padding, u8(0))
    :handle(sample, grip, none) => sample_packet('h', sample) + grip.be_bytes()
    :handle(sample, grip, some(report)) => {
      var bytes = sample_packet('g', sample) + grip.be_bytes()
      put_vector(edit bytes, report.asked)
      totals = report.totals
      for total in [totals.given, totals.taken, totals.softened] { bytes.put_be64(total) }

      bytes
    }
    :arm(sample) => sample_packet('a', sample)
  }
}

pub fn Reply.encode(self) -> List<u8> {
  match self {
    :welcome(nonce, ticket, time) => packet('W', [nonce, ticket, time])
    :busy(nonce) => packet('B', [nonce])
    :unseated(ticket) => packet('U', [ticket])
    :force(stamp, force, feel, none) => stamped_packet('F', stamp, force) + [feel.code]
    :force(stamp, force, feel, some(budget)) =>
      stamped_packet('E', stamp, force) + [feel.code] + budget.be_bytes()
    :target(stamp, target) => stamped_packet('T', stamp, target)
  }
}

fn sample_packet(kind: u8, sample: Sample) -> List<u8> {
  packet(kind, [sample.ticket, sample.sequence, sample.echo], [sample.position, sample.force])
}

fn stamped_packet(kind: u8, stamp: Stamp, value: Vector) -> List<u8> {
  packet(kind, [stamp.ticket, stamp.sequence, stamp.time], [value])
}

fn packet(kind: u8, numbers: [u64], vectors: [Vector] = []) -> List<u8> {
  var bytes = copy magic.bytes
  bytes.push(kind)
  for number in numbers { bytes.put_be64(number) }
  for value in vectors { put_vector(edit bytes, value) }

  bytes
}

fn put_vector(edit bytes: List<u8>, value: Vector) {
  for part in [value.x, value.y, value.z] { bytes.put_be32(u32.wrap(part)) }
}

// Returns none for anything but one whole request.
pub fn decode_request(datagram: [u8]) -> Request? {
  var input = cursor.new(try datagram.strip_prefix(magic))
  request = read_request(edit input) catch _ { return none }
  if input.is_at_end() { request } else { none }
}

// Returns none for anything but one whole reply.
pub fn decode_reply(datagram: [u8]) -> Reply? {
  var input = cursor.new(try datagram.strip_prefix(magic))
  reply = read_reply(edit input) catch _ { return none }
  if input.is_at_end() { reply } else { none }
}

fn read_request(edit input: Cursor) -> Request {
  match input.u8() {
    'H' => read_hello(edit input, :handle)
    'G' => read_hello(edit input, :budgeting_handle)
    'A' => read_hello(edit input, :arm)
    'h' => :handle(read_sample(edit input), input.be32(), none)
    'g' => :handle(read_sample(edit input), input.be32(), read_report(edit input))
    'a' => :arm(read_sample(edit input))
    else => fail Malformed {}
  }
}

fn read_hello(edit input: Cursor, kind: Kind) -> Request {
  nonce = input.be64()
  _ = input.bytes(hello_padding)
  :hello(kind, nonce)
}

fn read_reply(edit input: Cursor) -> Reply {
  match input.u8() {
    'W' => :welcome(input.be64(), input.be64(), input.be64())
    'B' => :busy(input.be64())
    'U' => :unseated(input.be64())
    'F' => :force(read_stamp(edit input), read_vector(edit input), read_feel(edit input), none)
    'E' => :force(
      read_stamp(edit input),
      read_vector(edit input),
      read_feel(edit input),
      input.be64(),
    )
    'T' => :target(read_stamp(edit input), read_vector(edit input))
    else => fail Malformed {}
  }
}

fn read_sample(edit input: Cursor) -> Sample {
  Sample {
    ticket: input.be64(),
    sequence: input.be64(),
    echo: input.be64(),
    position: read_vector(edit input),
    force: read_vector(edit input),
  }
}

fn read_report(edit input: Cursor) -> Report {
  Report {
    asked: read_vector(edit input),
    totals: Totals { given: input.be64(), taken: input.be64(), softened: input.be64() },
  }
}

fn read_stamp(edit input: Cursor) -> Stamp {
  Stamp { ticket: input.be64(), sequence: input.be64(), time: input.be64() }
}

fn read_vector(edit input: Cursor) -> Vector {
  Vector { x: i32.wrap(input.be32()), y: i32.wrap(input.be32()), z: i32.wrap(input.be32()) }
}

fn read_feel(edit input: Cursor) -> Feel {
  code = input.u8()
  Feel.all.first_where(feel => feel.code == code) else fail Malformed {}
}

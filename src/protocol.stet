// The datagrams that the devices and the relay exchange. README.md has their layout.
//
// No reply is larger than the request that it answers, so a forged sender's address can't turn the
// relay into an amplifier.
import cursor { Cursor }

const magic = "FFR"

pub const max_datagram_size = 56

// Microseconds on the relay's own clock, which starts with it and never goes back.
pub type Micros = u64

pub type Role = handle | arm

// A device picks a nonce each time that it dials in, which lets the relay recognize a repeat.
pub type Request = hello(role: Role, nonce: u64)

pub type Reply = welcome(nonce: u64, ticket: u64, time: Micros) | busy(nonce: u64)

pub data Malformed {}

// A hello is padded to the size of a welcome.
const hello_padding = 16

pub fn Request.encode(self) -> List<u8> {
  match self {
    :hello(role, nonce) => {
      packet(if role is :handle { 'H' } else { 'A' }, [nonce]) + List.filled(hello_padding, u8(0))
    }
  }
}

pub fn Reply.encode(self) -> List<u8> {
  match self {
    :welcome(nonce, ticket, time) => packet('W', [nonce, ticket, time])
    :busy(nonce) => packet('B', [nonce])
  }
}

fn packet(kind: u8, numbers: [u64]) -> List<u8> {
  var bytes = copy magic.bytes
  bytes.push(kind)
  for number in numbers { bytes.put_be64(number) }

  bytes
}

// Returns none for anything but one whole request.
pub fn decode_request(datagram: [u8]) -> Request? {
  var input = cursor.new(try datagram.strip_prefix(magic))
  request = read_request(edit input) catch _ { return none }
  if input.is_at_end() { request } else { none }
}

// Returns none for anything but one whole reply.
pub fn decode_reply(datagram: [u8]) -> Reply? {
  var input = cursor.new(try datagram.strip_prefix(magic))
  reply = read_reply(edit input) catch _ { return none }
  if input.is_at_end() { reply } else { none }
}

fn read_request(edit input: Cursor) -> Request {
  match input.u8() {
    'H' => read_hello(edit input, :handle)
    'A' => read_hello(edit input, :arm)
    else => fail Malformed {}
  }
}

fn read_hello(edit input: Cursor, role: Role) -> Request {
  nonce = input.be64()
  _ = input.bytes(hello_padding)
  :hello(role, nonce)
}

fn read_reply(edit input: Cursor) -> Reply {
  match input.u8() {
    'W' => :welcome(input.be64(), input.be64(), input.be64())
    'B' => :busy(input.be64())
    else => fail Malformed {}
  }
}

import codec

test "a request reads back, but not with a byte more or less" (request: Request) {
  bytes = request.encode()
  expect bytes.size <= max_datagram_size
  expect decode_request(bytes) == request
  expect decode_request(bytes[..bytes.size - 1]) is none
  expect decode_request(bytes + [0]) is none
}

test "a reply reads back, and is never taken for a request" (reply: Reply) {
  expect decode_reply(reply.encode()) == reply
  expect decode_request(reply.encode()) is none
}

test "no reply is larger than its request" (sample: Sample, stamp: Stamp, value: Vector) {
  expect Reply.welcome(1, 2, 3).encode().size <= Request.hello(:arm, 1).encode().size
  expect Reply.force(stamp, value, :softened, none).encode().size
    <= Request.handle(sample, 1, none).encode().size
  expect Reply.force(stamp, value, :unchanged, 1).encode().size
    <= Request.handle(sample, 1, Report { asked: value, totals: Totals {} }).encode().size
  expect Reply.target(stamp, value).encode().size <= Request.arm(sample).encode().size
}

test "a sample and its reply have the documented layout" {
  (position, force) = (Vector { x: 4, y: 5, z: -6 }, Vector { x: 7, y: 8, z: 9 })
  header = "0000000000000001" + "0000000000000002" + "0000000000000003"
  sample = Sample { ticket: 1, sequence: 2, echo: 3, position, force }
  expect codec.hex(Request.handle(sample, 10, none).encode())
    == "46465268{header}0000000400000005fffffffa0000000700000008000000090000000a"

  stamp = Stamp { ticket: 1, sequence: 2, time: 3 }
  expect codec.hex(Reply.force(stamp, force, :softened, none).encode())
    == "46465246{header}00000007000000080000000901"
}

// A round trip can't tell if both directions have the same mistake, so these are written by hand.
test "every other datagram has the documented layout" {
  (one, two, three) = ("0000000000000001", "0000000000000002", "0000000000000003")
  (position, force) = (Vector { x: 4, y: 5, z: -6 }, Vector { x: 7, y: 8, z: 9 })
  (position_hex, force_hex) = ("0000000400000005fffffffa", "000000070000000800000009")
  sample = Sample { ticket: 1, sequence: 2, echo: 3, position, force }
  stamp = Stamp { ticket: 1, sequence: 2, time: 3 }

  expect decode_request(datagram("H", one + "00".repeat(16))) == :hello(:handle, 1)
  expect decode_request(datagram("G", one + "00".repeat(16))) == :hello(:budgeting_handle, 1)
  expect decode_request(datagram("A", one + "00".repeat(16))) == :hello(:arm, 1)
  expect decode_request(datagram("a", one + two + three + position_hex + force_hex)) == :arm(sample)

  expect Reply.welcome(1, 2, 3).encode() == datagram("W", one + two + three)
  expect Reply.busy(1).encode() == datagram("B", one)
  expect Reply.unseated(1).encode() == datagram("U", one)
  expect Reply.target(stamp, position).encode() == datagram("T", one + two + three + position_hex)
  for code, feel in [Feel.unchanged, :softened, :disengaged, :no_arm, :cut_out] {
    expect Reply.force(stamp, force, feel, none).encode()
      == datagram("F", "{one}{two}{three}{force_hex}0{code}")
  }
}

test "a budgeting handle's sample and its reply have the documented layout" {
  header = "0000000000000001" + "0000000000000002" + "0000000000000003"
  (position, force) = (Vector { x: 4, y: 5, z: -6 }, Vector { x: 7, y: 8, z: 9 })
  (position_hex, force_hex) = ("0000000400000005fffffffa", "000000070000000800000009")
  sample = Sample { ticket: 1, sequence: 2, echo: 3, position, force }
  totals = Totals { given: 14, taken: 15, softened: 16 }
  report = Report { asked: Vector { x: 11, y: 12, z: -13 }, totals }
  report_hex =
    "0000000b0000000cfffffff3" + "000000000000000e" + "000000000000000f" + "0000000000000010"
  expect decode_request(datagram("g", "{header}{position_hex}{force_hex}0000000a{report_hex}"))
    == :handle(sample, 10, report)

  expect Reply.force(Stamp { ticket: 1, sequence: 2, time: 3 }, force, :cut_out, 17).encode()
    == datagram("E", "{header}{force_hex}040000000000000011")
}

fn datagram(letter: Str, fields: Str) -> List<u8> {
  concat(["FFR{letter}", codec.from_hex(fields) else panic("that isn't hex")])
}

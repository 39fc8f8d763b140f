test "a request reads back, but not with a byte more or less" (request: Request) {
  bytes = request.encode()
  expect bytes.size <= max_datagram_size
  expect decode_request(bytes) == request
  expect decode_request(bytes[..bytes.size - 1]) is none
  expect decode_request(bytes + [0]) is none
}

test "a reply reads back, and is never taken for a request" (reply: Reply) {
  expect decode_reply(reply.encode()) == reply
  expect decode_request(reply.encode()) is none
}

test "a welcome is no larger than a hello" {
  expect Reply.welcome(1, 2, 3).encode().size <= Request.hello(:arm, 1).encode().size
}

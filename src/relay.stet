// Answers the devices' datagrams, one at a time.
import net
import ./protocol
import ./run { Current }

pub data SocketFailed {}

// Runs until it's canceled.
pub fn serve(socket: net.Socket) {
  // The run is given just the requests that were decoded, with the sender and the time of each.
  claim before Current.receive(request, peer, now, _, _) {
    last protocol.decode_request(_) returned decoded
      and decoded == request
      and last Udp.receive(_, _, _) returned :ok(_, sender)
      and peer == sender
      and last Clock.monotonic() returned time
      and time == now
  }

  // Only the run's reply is sent, and only to whoever asked.
  claim never uses Udp except [Udp.receive, Udp.reply]
  claim before Udp.reply(_, peer, bytes) {
    last Current.receive(_, _, _, _, _) returned some(reply)
      and bytes == reply.encode()
      and last Udp.receive(_, _, _) returned :ok(_, sender)
      and peer == sender
  }

  var datagram = List<u8>()
  loop {
    datagram.clear()
    sender = match Udp.receive(socket, edit datagram, protocol.max_datagram_size) {
      :ok(_, peer) => peer
      :refused | :timed_out => continue
      :canceled => return
      :closed | :malformed => fail SocketFailed {}
    }

    request = protocol.decode_request(datagram) else continue
    reply = Current.receive(request, sender, Clock.monotonic(), Clock.now(), random_ticket())
      else continue

    // A reply that can't be sent is like one that the network lost, and the next replaces it.
    _ = Udp.reply(socket, sender, reply.encode())
  }
}

fn random_ticket() -> u64 { Random.bytes(8).be64(0) else panic("a u64 has eight bytes") }

// These tests run the real main on a simulated network and clock.
import tasks
import server/scenarios { checkpoint, send_sigterm, udp_connect_to, wait, write_bytes }
import ./protocol { Reply, Request, Role }

with scenarios

const relay_port: net.Port = 8090

// Each exchange takes a scene 100 ms, so packets are given longer than usual to go stale.
fn with_relay(scenario: fn()) {
  scenarios.run(main, settings: ["--listen", "127.0.0.1:8090", "--stale-after", "10s"], () => {
    for name in ["handle", "arm", "stranger"] { udp_connect_to(name, relay_port) }

    scenario()
  })
}

fn send(client: Str, request: Request) -> Reply? {
  protocol.decode_reply(write_bytes(client, request.encode(), 100ms).bytes())
}

fn ticket_for(client: Str, role: Role, nonce: u64) -> u64 {
  some(:welcome(echoed, ticket, _)) = send(client, :hello(role, nonce)) else panic("no welcome")
  expect echoed == nonce
  ticket
}

test "a seat is kept for the device that took it, until that goes silent" {
  with_relay(() => {
    ticket = ticket_for("handle", :handle, 1)
    expect ticket_for("handle", :handle, 1) == ticket
    expect send("stranger", :hello(:handle, 2)) == :busy(2)
    expect ticket_for("arm", :arm, 3) != ticket

    wait(10s)
    expect ticket_for("stranger", :handle, 2) != ticket
  })
}

test "of two handles that dial in at once, one gets the seat" {
  with_relay(() => {
    replies = simulate(only: [], () => {
      tasks.map_index(2, i => send(["handle", "stranger"][i], :hello(:handle, u64(i))))
    })

    expect replies.count(reply => reply is some(:welcome(_, _, _))) == 1
    expect replies.count(reply => reply is some(:busy(_))) == 1
  })
}

test "a datagram that isn't a request gets no reply" {
  with_relay(() => {
    for text in ["x", "FFR", "FFRH", "FFRB12345678", "FFRH".repeat(300)] {
      expect write_bytes("stranger", text, 100ms).bytes().is_empty()
    }

    expect send("arm", :hello(:arm, 1)) is some(:welcome(1, _, _))
  })
}

test "a shutdown is prompt" {
  with_relay(() => {
    since = checkpoint()
    send_sigterm()
    expect since.exit_codes() == [0] and checkpoint().at - since.at < 1000
  })
}

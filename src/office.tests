import clock { FakeClock }
import fake_net

// Returns how many datagrams reach a server that never answers.
fn tries_before_giving_up() -> Int {
  server = net.listen_udp(protocol.host, 1700)
  expect ask(connect(1700), :status, _ => true) is none
  _ = tasks.sleep(1s)
  var count = 0, bytes = List<u8>()
  while Udp.receive_now(server, edit bytes, 100) is :ok(_, _) { count += 1 }

  count
}

test "the office keeps trying when its deadline passes between two readings of the clock"
    with fake_net, Clock = FakeClock { step: 600 } {
  expect tries_before_giving_up() == 10
}

type Pause = Int where 0 <= it <= 2_000

test "the office makes all of its tries, however long it's held up at each step" (pause: Pause)
    with fake_net {
  with Clock = FakeClock { step: pause } { expect tries_before_giving_up() == 10 }
}

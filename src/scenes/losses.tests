// When a fragment counts as lost, and what follows an outage.
import server/scenarios { kill, start, start_command, wait }
import ../frames
import ../radio
import ../testing/fake_gateways { Relay }
import ../testing/fixtures { flock }
import ../testing/scene { call, fragment_in, send, status_of, with_server }
import ../testing/status_table { Row, seconds_in }

with scenarios

// Sends gate 1 tags 1 to 300, and loses the first so many fragments.
fn relay_after_losing(fragments: Size) -> Relay {
  var relay = Relay {}
  expect call(1) == ""
  relay.send_list(flock(300))
  for _ in 0..fragments {
    _ = relay.orders.remove(0)
    for line in send("gateway", "", 20s).lines() { relay.orders.push(line) }
  }

  relay
}

// ## Late acknowledgments

test "a gateway that takes up to 5 seconds to start each frame loses nothing" {
  with_server(() => {
    delay = each(0s, 1200ms, 2s, 4900ms)
    var relay = Relay {}
    expect call(1) == ""
    relay.send_list(flock(300))
    while not relay.orders.is_empty() { relay.pass_on(relay.air_late(delay)) }

    expect relay.has_aired_once(flock(300)) and status_of(1).lost == "0/{relay.aired.size}"
    expect status_of(1) is Row { tags: "300/300", changes: "whole", complete: "yes", .. }
    expect seconds_in(status_of(1).airtime) < 4.0
  })
}

type Delay = Int where 0 <= it <= 6_000

// The gate hears only `fastest` and sturdier speeds, so that long frames and reports are tried too.
test "a fragment that's acknowledged in time never counts as lost" (
  delays: [Delay; 4],
  fastest: radio.Speed,
  has_a_list: Bool,
) {
  set_time_limit(120s)
  with_server(allowance: "1h", () => {
    var relay = Relay {}, lost = 0
    if has_a_list {
      _ = relay.yard.listen(:sf12, frames.cut(1, 5, [7], 0, 1).encode())
    }

    relay.send_list(flock(90))
    relay.pass_on(relay.report())
    while relay.yard.sorting_by != flock(90) {
      if relay.next_speed() is some(speed) and Int(speed) >= Int(fastest) {
        relay.pass_on(relay.air_late(Duration.from_ms(delays[relay.aired.size % 4])))
        expect relay.has_aired_once(flock(relay.aired.sum(frame => frame.fragment.entries.size)))
      } else {
        if relay.orders.pop() is not none { lost += 1 }
        relay.wait_for_order()
      }
    }

    expect status_of(1).lost == "{lost}/{lost + relay.aired.size}"
      and status_of(1).complete == "yes"
  })
}

test "an acknowledgment that comes in time counts, even if the server is held up until too late" {
  with_server(() => {
    kill()
    running = start_command("--port 8090 serve")
    wait(1s)
    var relay = Relay {}
    expect call(1) == ""
    relay.send_list(flock(5))
    running.signal(:stop)
    for gate in 2..each(2, 7) { _ = call(u8(gate)) }

    relay.pass_on(relay.air_next())
    wait(20s)
    running.signal(:cont)
    wait(1s)
    expect status_of(1).lost == "0/1"
      and status_of(1) is Row { tags: "5/5", changes: "whole", complete: "yes", .. }
  })
}

test "an acknowledgment that comes too late counts as lost, and still finishes the list" {
  with_server(() => {
    var relay = Relay {}
    expect call(1) == ""
    relay.send_list(flock(5))
    due = Clock.monotonic() + 6900ms  // `send` took 100 ms to return the order.
    report = relay.air_next()
    expect fragment_in(send("gateway", "", due - Clock.monotonic())) == relay.aired[0].fragment

    wait(due - Clock.monotonic())
    relay.pass_on(report)
    expect relay.orders.is_empty() and send("gateway", "", 1m) == ""
    expect status_of(1) is Row { lost: "1/2", tags: "5/5", complete: "yes", .. }
  })
}

// ## Outages

test "after a short outage a gate is tried at its old speed, and goes on at that" {
  with_server(() => {
    lost = each(5, 3, 4)
    var relay = relay_after_losing(lost)
    expect (status_of(1).state == "stalled") == (lost == 5) and relay.next_speed() != :sf7
    relay.pass_on(if lost == 5 { relay.report() } else { relay.air_late(0s) })
    expect relay.next_speed() == :sf7

    relay.air_all()
    expect status_of(1) is Row { tags: "300/300", changes: "whole", complete: "yes", .. }
    expect seconds_in(status_of(1).airtime) < 13.0
    expect status_of(1).speed == "sf7" and status_of(1).lost == "{lost}/{lost + relay.aired.size}"
  })
}

test "the try after an outage outlasts a crash" {
  with_server(() => {
    var relay = relay_after_losing(5)
    expect status_of(1).state == "stalled"
    kill()
    start([])
    relay.pass_on(relay.report())
    relay.wait_for_order()  // The clock resumes at the last booking, so the radio is still busy.
    for _ in 0..9 {
      expect relay.next_speed() == :sf7
      relay.pass_on(relay.air_next())
    }

    expect relay.orders.is_empty()
    expect status_of(1) is Row { lost: "5/14", tags: "300/300", complete: "yes", .. }
  })
}

test "a gate whose signal has really faded is tried at its old speed just once" {
  set_time_limit(120s)
  with_server(() => {
    var relay = relay_after_losing(5), speeds = List<radio.Speed>()
    relay.pass_on(relay.report())
    while relay.yard.sorting_by != flock(300) {
      if relay.next_speed() is some(speed) { speeds.push(speed) }
      if relay.next_speed() == :sf12 {
        relay.pass_on(relay.air_late(0s))
      } else {
        relay.orders.clear()
        relay.wait_for_order()
      }
    }

    expect speeds[..2] == [:sf7, :sf12] and speeds.count(it => it == :sf7) == 1
    expect status_of(1) is Row { tags: "300/300", changes: "whole", complete: "yes", .. }
  })
}

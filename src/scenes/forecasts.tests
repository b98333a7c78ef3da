// When the status says that a list should be complete.
import server/scenarios { kill, power_loss, send_sigterm, start, start_command, wait }
import ../tags { Tag }
import ../testing/fake_gateways { Listener }
import ../testing/fixtures { flock }
import ../testing/scene { call, fragment_in, send, status_of, upload, with_server }
import ../testing/status_table { Row }

with scenarios

fn send_to_near_gate(tags: [Tag]) {
  expect upload(1, tags) == "SAVED 1\n"
  _ = start_command("--port 8090 gateway --gate 1=2")
  wait(40s)
}

test "a last fragment that has to wait for airtime is forecast for when that comes back" {
  set_time_limit(120s)
  with_server(allowance: "3s", () => {
    send_to_near_gate(flock(300))
    due = status_of(1).forecast()
    expect status_of(1).tags == "289/300" and 58m <= due - Clock.now() <= 62m

    for _ in 0..6 { wait(5m) }

    expect status_of(1).tags == "289/300" and -2m <= status_of(1).forecast() - due <= 2m

    for _ in 0..6 { wait(5m) }

    expect status_of(1).complete == "yes"
  })
}

test "a list that just fits in the allowance is complete at once" {
  with_server(allowance: "3s", () => {
    send_to_near_gate(flock(280))
    expect status_of(1)
      is Row { tags: "280/280", changes: "whole", airtime: "2.789s", complete: "yes", .. }
  })
}

test "a last fragment that can go now is forecast in seconds" {
  with_server(() => {
    expect upload(1, flock(300)) == "SAVED 1\n"
    var sent = fragment_in(call(1))
    while sent.offset < 289 {
      _ = call(1, sent.list, sent.end())
      sent = fragment_in(send("gateway", "", 1s))
    }

    expect status_of(1).tags == "289/300" and status_of(1).forecast() - Clock.now() < 1m
  })
}

test "airtime that's too little for a fragment is no progress in later hours either" {
  set_time_limit(120s)
  with_server(allowance: "3s", () => {
    var listener = Listener([1, 2])
    listener.gates[1].fastest = :sf12
    listener.listen_for(1m)
    expect upload(1, flock(22)) == "SAVED 1\n"
    while listener.tags_at(1).is_empty() { listener.listen_for(10m) }

    // The gate can use 2.250 seconds an hour, which carries one fragment of two tags.
    expect status_of(1) is Row { speed: "sf12", tags: "2/22", .. }
    expect status_of(1).forecast() - Clock.now() >= 9h
  })
}

test "after a restart, a list has no forecast until a gate is heard" {
  with_server(() => {
    expect upload(2, flock(5)) == "SAVED 1\n"
    running = start_command("--port 8090 gateway --gate 1=2 --gate 2=2")
    wait(5s)
    running.signal(:term)
    kill()
    start([])

    expect upload(1, flock(300)) == "SAVED 1\n"
    expect status_of(1) is Row { state: "active", tags: "0/300", .. }
    expect status_of(1).complete == "not until it calls" and status_of(2).complete == "yes"

    _ = call(1)
    expect status_of(1).tags == "0/300" and status_of(1).has_forecast()
  })
}

type Event = it_calls | another_calls | stop | crash | power_cut | short_wait | long_wait
type Events = List<Event> where it.size <= 5

test "whatever came before, a new list has a forecast just when it goes out with no further call" (
  events: Events,
) {
  set_time_limit(120s)
  with_server(() => {
    _ = call(1)
    for event in events {
      match event {
        :it_calls => _ = call(1)
        :another_calls => _ = call(2)
        :stop => send_sigterm()
        :crash => kill()
        :power_cut => power_loss()
        :short_wait => wait(1m)
        :long_wait => wait(16m, jumps: 4)
      }

      if event is :stop | :crash | :power_cut { start([]) }
    }

    expect upload(1, flock(300)) == "SAVED 1\n"
    shown = status_of(1).complete
    goes_out = send("gateway", "", 1m).starts_with("SEND")
    expect if goes_out { shown.starts_with("in ") } else { shown == "not until it calls" }
  })
}

test "no list is forecast for before a lost fragment has been noticed" {
  with_server(() => {
    expect call(1) == "" and call(2) == "" and upload(1, flock(5)) == "SAVED 1\n"
    _ = fragment_in(send("gateway", ""))
    expect upload(2, flock(5)) == "SAVED 1\n"
    due = min(status_of(1).forecast(), status_of(2).forecast())
    _ = fragment_in(send("gateway", "", 1m))
    expect Clock.now() <= due
  })
}

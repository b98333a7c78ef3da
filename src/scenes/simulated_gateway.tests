// The `gateway` command.
import server/scenarios {
  move_clock, power_loss, read_file, start, start_command, udp_listen_at, wait,
}
import ../frames
import ../main
import ../protocol
import ../radio
import ../testing/fixtures { flock }
import ../testing/scene { list_text, send, status_of, upload, with_server }

with scenarios

// The test plays the server.
fn with_gateway(scenario: fn(scenarios.HostProcess)) {
  scenarios.run(main.main, autostart: false, () => {
    udp_listen_at("server", 9000)
    running = start_command("--port 9000 gateway --gate 7=1")
    expect send("server", "", 1s) == "HEARD 0700000000000000\n"
    scenario(running)
  })
}

// An order for the whole of a list.
fn order_line(number: Int, speed: radio.Speed = :sf7, tags: Size = 2) -> Text {
  protocol.Order { number, speed, frame: frames.cut(7, 5, flock(tags), 0, tags).encode() }.line()
}

// ## With the server

test "near and distant gates end up with the office's lists, through a power loss" {
  set_time_limit(120s)
  with_server(() => {
    for (gate, size) in [(1, 900), (2, 200), (3, 90)] {
      expect upload(u8(gate), flock(size, first: 1_000 * gate)) == "SAVED 1\n"
    }

    command = "--port 8090 gateway --gate 1=2 --gate 2=13 --gate 3=22 --out yards"
    first = start_command(command)
    wait(20s)
    expect first.stdout().contains(" lost\n")

    // The simulated gates lose their memory too, so their lists start again.
    power_loss()
    start([])
    _ = start_command(command)
    for _ in 0..24 { wait(9m) }

    for (gate, size) in [(1, 900), (2, 200), (3, 90)] {
      expect read_file("yards/gate-{gate}.txt") == list_text(flock(size, first: 1_000 * gate))
      expect status_of(u8(gate)).complete == "yes"
    }

    expect status_of(1).speed == "sf7" and status_of(3).speed != "sf7"
  })
}

test "the gateway writes a finished list in ascending order" {
  with_server(() => {
    expect upload(7, flock(100).reversed()) == "SAVED 1\n"
    _ = start_command("--port 8090 gateway --gate 7=1 --out yards")
    wait(1m)
    expect read_file("yards/gate-7.txt") == list_text(flock(100))
  })
}

test "a paused gateway drops the orders that waited, and the list arrives all the same" {
  with_server(() => {
    running = start_command("--port 8090 gateway --gate 7=1 --out yards")
    wait(1s)
    running.signal(:stop)
    expect upload(7, flock(100)) == "SAVED 1\n"
    wait(45s)
    expect status_of(7).state == "stalled"

    running.signal(:cont)
    wait(2m)
    expect running.stdout().lines()[..5].all(line => line.ends_with(" dropped as too late"))
    expect running.stdout().count("dropped") == 5
    expect read_file("yards/gate-7.txt") == list_text(flock(100))
  })
}

// ## Alone

test "the gateway puts an order on the air once, however often it arrives" {
  with_gateway(running => {
    expect send("server", order_line(1), 1s) == "HEARD 070000000500000200000005\n"
    expect send("server", order_line(1), 1s) == ""
    expect running.stdout()
      == "gate 7: tags 1 to 2 at sf7, 62 ms, acknowledged\ngate 7 has a new list of 2 tags\n"
  })
}

test "the gateway prints the changes that it airs" {
  with_gateway(running => {
    _ = send("server", order_line(1), 1s)
    for number, fragment in [
      frames.cut(7, 6, [5, 1, 2, 3], 0, 3),
      frames.cut(7, 6, [5, 1, 2, 3], 3, 1),
      frames.cut(7, 8, [6], 0, 1),
    ] {
      frame = frames.Frame { kind: :changes, fragment }.encode()
      _ = send("server", protocol.Order { number: number + 2, speed: :sf7, frame }.line(), 1s)
    }

    expect running.stdout().lines()[2..] == [
      "gate 7: changes 1 to 2 at sf7, 67 ms, acknowledged",
      "gate 7: changes 3 to 3 at sf7, 52 ms, acknowledged",
      "gate 7 has a new list of 5 tags",
      "gate 7: no changes at sf7, 52 ms, acknowledged",
      "gate 7 has a new list of 5 tags",
    ]
  })
}

test "the gateway airs an order within 5 seconds or never, whatever the date does" {
  with_gateway(running => {
    (pause, frames_aired) = each((3900ms, 1), (5001ms, 0), (45s, 0))
    wait(each(0s, 850ms, 28s))
    running.signal(:stop)
    _ = send("server", order_line(1), pause)
    move_clock(each(0s, -pause, 1h))
    running.signal(:cont)
    wait(1s)
    expect running.stdout().count(" ms, ") == frames_aired

    // A repeat doesn't give an order more time, and a new order goes as usual.
    _ = send("server", order_line(1))
    _ = send("server", order_line(2))
    wait(1s)
    expect running.stdout().count(" ms, ") == frames_aired + 1
  })
}

test "an order that comes during a long frame follows it only if that's within 5 seconds" {
  with_gateway(running => {
    // With its acknowledgment, the first takes 10 seconds.
    _ = send("server", order_line(1, :sf12, tags: 40), 4s)
    _ = send("server", order_line(2, :sf8), 3s)
    _ = send("server", order_line(3, :sf9))
    wait(5s)
    expect running.stdout().lines().filter(line => line.starts_with("gate 7:")) == [
      "gate 7: tags 1 to 40 at sf12, 9020 ms, acknowledged",
      "gate 7: tags 1 to 2 at sf8, dropped as too late",
      "gate 7: tags 1 to 2 at sf9, 206 ms, acknowledged",
    ]
  })
}

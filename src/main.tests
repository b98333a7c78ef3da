// These tests run the real main on a simulated disk, network and clock.
import tasks
import server/scenarios {
  checkpoint, kill, move_clock, power_loss, read_file, udp_listen_at, run_command, start_command,
  write_file, send_sigterm, set_disk_fault, start, udp_connect_to, wait, write_bytes,
}
import ./frames { Fragment, GateId, Report, TagCount }
import ./protocol { Request }
import ./testing/fixtures { busiest_hour, flock }
import ./testing/status_table { Row, Status, parse_status, seconds_in }
import ./testing/fake_gateways { Listener, Relay, listener_with_gate_2_distant }
import ./testing/scene {
  call, fragment_in, list_text, office_retires, office_sends, read_status, retire, send, status_of,
  upload, with_server,
}
import ./tags { Tag, tag_text }
import ./radio

with scenarios

test "a gate is active for 15 minutes after it calls, even across a restart" {
  with_server(() => {
    expect read_status().rows.is_empty()
    expect call(7) == ""
    kill()
    start([])
    wait(14m)
    expect status_of(7).state == "active"
    wait(1m)
    expect status_of(7).state == "silent"
  })
}

test "a datagram that isn't a request gets no reply, and changes nothing" {
  with_server(() => {
    for junk in ["HEARD", "HEARD 07", "HEARD 07zz", "HEARD 0700000000ffffff", "status", "\0"] {
      expect send("gateway", junk) == ""
    }

    expect read_status().rows.is_empty()
  })
}

test "the server stops promptly when it's told to" {
  with_server(() => {
    since = checkpoint()
    send_sigterm()
    expect since.exit_codes() == [0] and checkpoint().at - since.at < 1000
  })
}

// ## Uploads

test "a list is saved once all of it has come, and outlasts a power loss" {
  with_server(() => {
    expect upload(7, flock(5), size: 2) == "HELD 1 2\n"
    expect upload(7, flock(5), offset: 4) == "HELD 1 2\n"
    expect read_status().rows.is_empty()
    expect upload(7, flock(5), offset: 2) == "SAVED 1\n"
    power_loss()
    start([])
    expect status_of(7) is Row { state: "unheard", tags: "0/5", .. }
  })
}

test "a list that names a tag twice is refused, and the earlier list stays" {
  with_server(() => {
    expect upload(7, flock(5)) == "SAVED 1\n"
    expect send("office", "LIST 7 9 2 0 982000000000001 982000000000001")
      == "REPEATED 9 982000000000001\n"
    expect status_of(7).tags == "0/5"
  })
}

test "a list isn't called saved while the disk is full" {
  with_server(() => {
    set_disk_fault(:full)
    expect upload(7, flock(5)) == "UNSURE 1\n"
    set_disk_fault(:ok)
    wait(1m)
    expect upload(7, flock(5)) == "SAVED 1\n"
  })
}

test "a late copy of an upload doesn't bring back a list that has been replaced" {
  with_server(() => {
    expect send("office", "LIST 7 11 1 0 982000000000001") == "SAVED 11\n"
    expect send("office", "LIST 7 12 2 0 982000000000002 982000000000003") == "SAVED 12\n"
    expect send("office", "LIST 7 11 1 0 982000000000001") == "SAVED 11\n"
    expect status_of(7).tags == "0/2"
  })
}

test "a gate's list is the one that was uploaded last, whichever datagrams come again" {
  set_time_limit(120s)
  with_server(() => {
    restarts = each(false, true)
    var lines = List<Text>(), tags = List<Tag>()
    for number in 0..3 {
      // There are three lists, of one or two pieces, and the office may send one more than once.
      size = each(1, 2, 3)
      tags = flock(size, first: 10 * size)
      for offset in 0..size by 2 {
        line = Request.upload(frames.cut(7, u32(number), tags, offset, 2)).line()
        expect send("office", line).starts_with("SAVED") == (offset + 2 >= size)
        lines.push(line)
      }

      if restarts {
        power_loss()
        start([])
      }

      for line in lines + lines.reversed() {
        _ = send("office", line)
        expect status_of(7).tags == "0/{size}"
      }
    }

    expect fragment_in(call(7)).tags == tags
  })
}

// Each list comes from an office of its own, in two pieces.
fn upload_at_once(lists: [(GateId, u32, List<Tag>)]) {
  for i in 0..lists.size { udp_connect_to("office-{i}", 8090) }

  receipts = simulate(only: [], () => tasks.map_index(lists.size, i => {
    (gate, number, tags) = lists[i]
    pieces = [0, 2].map(offset => frames.cut(gate, number, tags, offset, 2 + offset))
    pieces.map(piece => send("office-{i}", Request.upload(piece).line(), 5s)).join("")
  }))

  expect receipts == lists.map(((_, number, _)) => "HELD {number} 2\nSAVED {number}\n")
}

test "lists that are uploaded for one gate at once aren't mixed" {
  with_server(() => {
    // Only their numbers tell apart uploads of the same length.
    sizes = each([3, 4, 5], [5, 5, 5])
    lists = List.filled_by(3, i => flock(sizes[i], first: 100 * i))
    upload_at_once(List.filled_by(3, i => (u8(7), u32(i), lists[i])))

    sent = fragment_in(call(7))
    expect lists.has(sent.tags) and status_of(7).tags == "0/{sent.tags.size}"
  })
}

test "lists that are uploaded at once under one number each reach their own gate" {
  with_server(() => {
    upload_at_once(List.filled_by(3, i => (u8(i), u32(9), flock(5, first: 100 * i))))
    power_loss()
    start([])

    var listener = Listener([0, 1, 2])
    listener.listen_for(1m)
    for i in 0..3 { expect listener.tags_at(u8(i)) == flock(5, first: 100 * i) }
  })
}

// ## Transmitting

test "a list goes out once its gate calls, and is complete only when all of it is acknowledged" {
  with_server(() => {
    expect upload(7, flock(30)) == "SAVED 1\n"
    first = fragment_in(call(7))
    expect first.offset == 0 and first.total == 30 and first.tags == flock(first.tags.size)

    _ = call(7, first.list, first.end())
    second = fragment_in(send("gateway", "", 1s))
    expect second.offset == first.end() and second.end() == 30
    expect status_of(7).tags == "{first.end()}/30"

    expect call(7, first.list, 30) == ""
      and status_of(7) is Row { tags: "30/30", complete: "yes", .. }
    expect send("gateway", "", 1m) == ""
  })
}

test "a server that has lost its data doesn't take the list that a gate holds for a new one" {
  with_server(() => {
    var listener = Listener([7])
    expect upload(7, flock(5)) == "SAVED 1\n"
    listener.listen_for(1m)
    kill()
    _ = start_command("--port 8090 serve --data empty")
    wait(1s)

    expect read_status().rows.is_empty() and upload(7, flock(5, first: 1_001)) == "SAVED 1\n"
    listener.listen_for(1m)
    expect listener.tags_at(7) == flock(5, first: 1_001)
  })
}

test "a fragment that isn't acknowledged is sent again, smaller and at a sturdier speed" {
  with_server(() => {
    expect upload(7, flock(100)) == "SAVED 1\n"
    first = call(7)
    second = send("gateway", "", 7s)
    expect first.contains(" sf7 ") and second.contains(" sf8 ")
    expect fragment_in(second).offset == 0
    expect fragment_in(second).tags.size < fragment_in(first).tags.size
  })
}

test "neither a power loss nor a change of date gives the radio more airtime" {
  set_time_limit(120s)
  with_server(allowance: "4s", () => {
    expect upload(7, flock(700)) == "SAVED 1\n"
    var listener = Listener([7])
    listener.listen_for(5m)
    sent = listener.aired.size
    expect busiest_hour(listener.aired) > 3_500

    move_clock(each(2h, -2h))
    listener.listen_for(1m)
    power_loss()
    start([])
    listener.listen_for(53m)
    expect listener.aired.size == sent

    listener.listen_for(3m)
    expect listener.tags_at(7) == flock(700) and busiest_hour(listener.aired) <= 4_000
  })
}

test "nothing goes on the air unless its booking was saved, and saved in time" {
  with_server(() => {
    expect call(7) == "" and upload(7, flock(100)) == "SAVED 1\n"
    _ = fragment_in(send("gateway", ""))
    set_disk_fault(each<scenarios.DiskFault>(:full, :slow(6s)))
    expect send("gateway", "", 1m) == ""

    set_disk_fault(:ok)
    expect fragment_in(send("gateway", "", 2m)).offset == 0
  })
}

test "whatever fails, the allowance holds and a saved list arrives intact" {
  set_time_limit(120s)
  with_server(allowance: "3s", () => {
    expect upload(7, flock(320)) == "SAVED 1\n"
    var listener = Listener([7])
    simulate(() => listener.listen_for(1s))
    listener.listen_for(1m)
    expect 0 < listener.tags_at(7).size < 320

    // After a loss the server slows down for a while, so the rest may take more than one hour.
    for _ in 0..4 {
      wait(1h, jumps: 10)
      listener.listen_for(1m)
    }

    expect listener.tags_at(7) == flock(320) and busiest_hour(listener.aired) <= 3_000
  })
}

// ## Several gates

const longest_near_frame = 400

test "a gate's share is kept for over an hour, while a distant and a near one take the rest" {
  set_time_limit(120s)
  with_server(allowance: "12s", () => {
    var listener = listener_with_gate_2_distant(each<List<GateId>>([1, 2, 3], [3, 1, 2]))
    listener.listen_for(1m)
    expect upload(2, flock(1_000)) == "SAVED 1\n" and upload(3, flock(1_000)) == "SAVED 1\n"
    listener.listen_for(40m)
    power_loss()
    start([])
    listener.listen_for(40m)
    expect 8_000 < busiest_hour(listener.aired) <= 10_000
    expect listener.airtime_of(2) > 6_000 and listener.airtime_of(3) > 6_000

    // These take nearly all of its 2 seconds.
    expect upload(1, flock(180, first: 1_001)) == "SAVED 1\n"
    listener.listen_for(1m)
    expect listener.tags_at(1) == flock(180, first: 1_001) and listener.airtime_of(1) > 1_800
    expect busiest_hour(listener.aired) <= 12_000
  })
}

test "a gate keeps its reserve while others fall silent, come back and join" {
  set_time_limit(120s)
  with_server(allowance: "24s", () => {
    var listener = listener_with_gate_2_distant([5, 1, 2, 3])
    listener.listen_for(2m)
    listener.calling = [5, 2, 3]
    listener.listen_for(16m)
    expect status_of(1).state == "silent"

    // Gate 1 has no list yet, so its share is lent out, and little but gate 5's is left.
    for gate in [2, 3, 4] {
      expect upload(u8(gate), flock(3_000), size: 3_000) == "SAVED 1\n"
    }

    listener.listen_for(5m)
    expect 19_000 < busiest_hour(listener.aired) <= 21_000 and status_of(5).reserved == "3.000s"

    expect upload(1, flock(3_000), size: 3_000) == "SAVED 1\n"
    listener.calling.push(1)
    listener.listen_for(3m)
    expect status_of(1).state == "active" and status_of(5).reserved == "3.000s"
    expect busiest_hour(listener.aired) <= 21_000

    // A fifth gate makes every share smaller.
    listener.calling.push(4)
    listener.listen_for(3m)
    expect status_of(4).state == "active" and status_of(5).reserved == "2.400s"

    expect upload(5, flock(1_000)) == "SAVED 1\n"
    listener.listen_for(1m)
    expect listener.airtime_of(5) > 2_400 - longest_near_frame

    // The newcomers have their shares within the hour.
    listener.listen_for(55m)
    expect [1, 4].all(gate => listener.airtime_of(u8(gate)) > 2_400 - longest_near_frame)
    expect busiest_hour(listener.aired) <= 24_000
  })
}

test "whatever fails, gates that compete stay within the allowance and out of another's reserve" {
  set_time_limit(120s)
  with_server(allowance: "3s", () => {
    var listener = listener_with_gate_2_distant([1, 2, 3])
    listener.listen_for(1m)
    expect upload(2, flock(400)) == "SAVED 1\n" and upload(3, flock(400)) == "SAVED 1\n"
    simulate(() => listener.listen_for(1s))
    listener.listen_for(2m)
    expect seconds_in(read_status().spent) >= 1.0 and busiest_hour(listener.aired) <= 2_500

    expect upload(1, flock(40, first: 1_001)) == "SAVED 1\n"
    listener.listen_for(1m)
    expect listener.tags_at(1) == flock(40, first: 1_001) and busiest_hour(listener.aired) <= 3_000
  })
}

// ## The office's commands

test "the office sends a long list, sees it in the status, and its gate gets it" {
  with_server(() => {
    write_file("ewes.txt", list_text(flock(1_234)))
    sent = run_command("--port 8090 send 7 ewes.txt")
    expect sent.exit_code == 0 and sent.stdout == "saved 1,234 tags for gate 7\n"
    expect run_command("--port 8090 status").stdout.contains(" 0/1234 ")

    var listener = Listener([7])
    listener.listen_for(1m)
    expect listener.tags_at(7) == flock(1_234)
  })
}

test "the office is told what's wrong with a list, and nothing is saved" {
  with_server(() => {
    (text, message) = each(
      ("982000000000001\nwether\n", "line 2"),
      ("", "no tags"),
      ("982000000000001\n982 000000000001\n", "982000000000001"),
    )
    write_file("ewes.txt", text)
    sent = run_command("--port 8090 send 7 ewes.txt")
    expect sent.exit_code == 1 and sent.stderr.contains(message) and read_status().rows.is_empty()
  })
}

test "the office keeps trying while the server restarts, and gives up if it doesn't" {
  with_server(() => {
    write_file("ewes.txt", list_text(flock(600)))
    kill()
    sent = run_command("--port 8090 send 7 ewes.txt")
    expect sent.exit_code == 1 and sent.stderr.contains("didn't answer")

    sender = start_command("--port 8090 send 7 ewes.txt")
    wait(3s)
    _ = start_command("--port 8090 serve")  // `start` would stop the sender too.
    expect sender.wait_for_exit(10s) == 0 and status_of(7).tags == "0/600"
  })
}

test "whatever fails, a list that the office is told is saved is there" {
  with_server(() => {
    write_file("ewes.txt", list_text(flock(600)))
    sent = simulate(() => run_command("--port 8090 send 7 ewes.txt"))
    power_loss()
    start([])
    expect (sent.exit_code != 0 and read_status().rows.is_empty()) or status_of(7).tags == "0/600"
  })
}

test "an allowance that's out of range is refused" {
  with_server(() => {
    expect run_command("serve --allowance {each("2999ms", "61m")}").exit_code == 2
  })
}

// ## With the simulated gateway

test "near and distant gates end up with the office's lists, through a power loss" {
  set_time_limit(120s)
  with_server(() => {
    for (gate, size) in [(1, 900), (2, 200), (3, 90)] {
      expect upload(u8(gate), flock(size, first: 1_000 * gate)) == "SAVED 1\n"
    }

    command = "--port 8090 gateway --gate 1=2 --gate 2=13 --gate 3=22 --out yards"
    first = start_command(command)
    wait(20s)
    expect first.stdout().contains(" lost\n")

    // The simulated gates lose their memory too, so their lists start again.
    power_loss()
    start([])
    _ = start_command(command)
    for _ in 0..24 { wait(9m) }

    for (gate, size) in [(1, 900), (2, 200), (3, 90)] {
      expect read_file("yards/gate-{gate}.txt") == list_text(flock(size, first: 1_000 * gate))
      expect status_of(u8(gate)).complete == "yes"
    }

    expect status_of(1).speed == "sf7" and status_of(3).speed != "sf7"
  })
}

test "the gateway writes a finished list in ascending order" {
  with_server(() => {
    expect upload(7, flock(100).reversed()) == "SAVED 1\n"
    _ = start_command("--port 8090 gateway --gate 7=1 --out yards")
    wait(1m)
    expect read_file("yards/gate-7.txt") == list_text(flock(100))
  })
}

test "a paused gateway drops the orders that waited, and the list arrives all the same" {
  with_server(() => {
    running = start_command("--port 8090 gateway --gate 7=1 --out yards")
    wait(1s)
    running.signal(:stop)
    expect upload(7, flock(100)) == "SAVED 1\n"
    wait(45s)
    expect status_of(7).state == "stalled"

    running.signal(:cont)
    wait(2m)
    expect running.stdout().lines()[..5].all(line => line.ends_with(" dropped as too late"))
    expect running.stdout().count("dropped") == 5
    expect read_file("yards/gate-7.txt") == list_text(flock(100))
  })
}

// ## Forecasts

fn send_to_near_gate(tags: [Tag]) {
  expect upload(1, tags) == "SAVED 1\n"
  _ = start_command("--port 8090 gateway --gate 1=2")
  wait(40s)
}

test "a last fragment that has to wait for airtime is forecast for when that comes back" {
  set_time_limit(120s)
  with_server(allowance: "3s", () => {
    send_to_near_gate(flock(300))
    due = status_of(1).forecast()
    expect status_of(1).tags == "289/300" and 58m <= due - Clock.now() <= 62m

    for _ in 0..6 { wait(5m) }

    expect status_of(1).tags == "289/300" and -2m <= status_of(1).forecast() - due <= 2m

    for _ in 0..6 { wait(5m) }

    expect status_of(1).complete == "yes"
  })
}

test "a list that just fits in the allowance is complete at once" {
  with_server(allowance: "3s", () => {
    send_to_near_gate(flock(280))
    expect status_of(1)
      is Row { tags: "280/280", changes: "whole", airtime: "2.789s", complete: "yes", .. }
  })
}

test "a last fragment that can go now is forecast in seconds" {
  with_server(() => {
    expect upload(1, flock(300)) == "SAVED 1\n"
    var sent = fragment_in(call(1))
    while sent.offset < 289 {
      _ = call(1, sent.list, sent.end())
      sent = fragment_in(send("gateway", "", 1s))
    }

    expect status_of(1).tags == "289/300" and status_of(1).forecast() - Clock.now() < 1m
  })
}

test "airtime that's too little for a fragment is no progress in later hours either" {
  set_time_limit(120s)
  with_server(allowance: "3s", () => {
    var listener = Listener([1, 2])
    listener.gates[1].fastest = :sf12
    listener.listen_for(1m)
    expect upload(1, flock(22)) == "SAVED 1\n"
    while listener.tags_at(1).is_empty() { listener.listen_for(10m) }

    // The gate can use 2.250 seconds an hour, which carries one fragment of two tags.
    expect status_of(1) is Row { speed: "sf12", tags: "2/22", .. }
    expect status_of(1).forecast() - Clock.now() >= 9h
  })
}

test "after a restart, a list has no forecast until a gate is heard" {
  with_server(() => {
    expect upload(2, flock(5)) == "SAVED 1\n"
    running = start_command("--port 8090 gateway --gate 1=2 --gate 2=2")
    wait(5s)
    running.signal(:term)
    kill()
    start([])

    expect upload(1, flock(300)) == "SAVED 1\n"
    expect status_of(1) is Row { state: "active", tags: "0/300", .. }
    expect status_of(1).complete == "not until it calls" and status_of(2).complete == "yes"

    _ = call(1)
    expect status_of(1).tags == "0/300" and status_of(1).has_forecast()
  })
}

type Event = it_calls | another_calls | stop | crash | power_cut | short_wait | long_wait
type Events = List<Event> where it.size <= 5

test "whatever came before, a new list has a forecast just when it goes out with no further call" (
  events: Events,
) {
  set_time_limit(120s)
  with_server(() => {
    _ = call(1)
    for event in events {
      match event {
        :it_calls => _ = call(1)
        :another_calls => _ = call(2)
        :stop => send_sigterm()
        :crash => kill()
        :power_cut => power_loss()
        :short_wait => wait(1m)
        :long_wait => wait(16m, jumps: 4)
      }

      if event is :stop | :crash | :power_cut { start([]) }
    }

    expect upload(1, flock(300)) == "SAVED 1\n"
    shown = status_of(1).complete
    goes_out = send("gateway", "", 1m).starts_with("SEND")
    expect if goes_out { shown.starts_with("in ") } else { shown == "not until it calls" }
  })
}

// ## Changes

fn with_3000_tags(allowance: Str = "1h", scenario: fn(edit Relay)) {
  with_server(allowance, () => {
    var relay = Relay {}
    relay.send_list(flock(3_000))
    relay.catch_up()
    expect status_of(1) is Row { tags: "3000/3000", changes: "whole", complete: "yes", .. }
    expect status_of(1).speed == "sf7"
    relay.aired.clear()
    scenario(edit relay)
  })
}

test "one more tag takes one short fragment" {
  with_3000_tags(allowance: "36s", (edit relay) => {
    relay.send_list(flock(3_001))
    expect status_of(1) is Row { tags: "0/3001", changes: "0/1", .. }
    expect status_of(1).has_forecast() and status_of(1).forecast() - Clock.now() < 1m
    relay.pass_on(relay.air_next())
    expect status_of(1) is Row { tags: "3001/3001", changes: "1/1", complete: "yes", .. }
    expect seconds_in(status_of(1).airtime) < 0.1
    expect relay.yard.sorting_by == flock(3_001)
  })
}

test "tags are added and removed together, and the same tags in another order send nothing" {
  with_3000_tags(scenario: (edit relay) => {
    relay.send_list(flock(3_015, first: 26).reversed())
    relay.air_all()
    expect status_of(1) is Row { tags: "3015/3015", changes: "65/65", complete: "yes", .. }
    expect seconds_in(status_of(1).airtime) < 1.0
    expect relay.yard.sorting_by == flock(3_015, first: 26)

    before = status_of(1)
    relay.send_list(flock(3_015, first: 26))
    relay.pass_on(relay.report())
    expect relay.orders.is_empty() and send("gateway", "", 2m) == "" and status_of(1) == before
  })
}

test "changes are sent only if there are fewer of them than tags" {
  with_3000_tags(scenario: (edit relay) => {
    (first, size, changes) = each((1_500, 1_501, "1499/1499"), (1_501, 1_500, "whole"))
    relay.send_list(flock(size, first))
    relay.air_all()
    row = status_of(1)
    expect row.tags == "{size}/{size}" and row.changes == changes and row.complete == "yes"
    expect relay.yard.sorting_by == flock(size, first)
  })
}

// Sends tags 1 to 3,200, and returns how many changes were in the one fragment that's acknowledged.
fn Relay.begin_200_changes(edit self) -> Int {
  @send_list(flock(3_200))
  @pass_on(@air_next())
  @aired[0].fragment.tags.size - 1
}

test "a restart keeps the progress of changes, and the list that the next are counted from" {
  with_3000_tags(scenario: (edit relay) => {
    held = relay.begin_200_changes()
    power_loss()
    start([])
    expect held > 0 and status_of(1).changes == "{held}/200"
    expect status_of(1) is Row { tags: "0/3200", complete: "not until it calls", .. }
    expect relay.yard.sorting_by == flock(3_000)

    if each(true, false) {
      tags = flock(2_999, first: 2) + flock(1, first: 5_000)
      relay.send_list(tags)
      relay.catch_up()
      expect status_of(1) is Row { tags: "3000/3000", changes: "2/2", complete: "yes", .. }
      expect relay.yard.sorting_by == tags
    } else {
      relay.catch_up()
      expect relay.aired[1].fragment.offset == relay.aired[0].fragment.end()
      expect status_of(1) is Row { tags: "3200/3200", changes: "200/200", complete: "yes", .. }
      expect relay.yard.sorting_by == flock(3_200)
    }
  })
}

test "going back to the list that the gate sorts by puts no tag on the air, but is confirmed" {
  with_3000_tags(scenario: (edit relay) => {
    base = relay.yard.list_number else panic("the gate has a list")
    _ = relay.begin_200_changes()
    relay.send_list(flock(3_000))
    expect status_of(1) is Row { tags: "0/3000", changes: "0/0", .. }
    expect status_of(1).has_forecast()

    relay.catch_up()
    expect relay.aired.size == 2 and relay.aired[1].fragment.tags == [Int(base)]
    expect status_of(1) is Row { tags: "3000/3000", changes: "0/0", complete: "yes", .. }
    expect relay.yard.sorting_by == flock(3_000)
  })
}

test "a late report doesn't confirm a list that the gate has moved on from" {
  with_3000_tags(scenario: (edit relay) => {
    early = relay.report()
    relay.send_list(flock(3_001))
    _ = relay.air_next()
    relay.send_list(flock(3_000))
    relay.pass_on(early)
    expect status_of(1) is Row { tags: "0/3000", changes: "0/0", .. }
    expect status_of(1).has_forecast()

    // The gate hears that there are no changes from a list that it no longer sorts by.
    relay.orders.push(send("gateway", "", 10s))
    relay.pass_on(relay.air_next())
    expect status_of(1) is Row { tags: "0/3000", changes: "whole", .. }
    expect status_of(1).has_forecast() and relay.yard.sorting_by == flock(3_001)
    relay.pass_on(early)
    expect status_of(1).complete != "yes"

    relay.catch_up()
    expect status_of(1) is Row { tags: "3000/3000", changes: "whole", complete: "yes", .. }
    expect relay.yard.sorting_by == flock(3_000)
  })
}

test "a gate that loses its memory partway through changes is sent the whole list" {
  with_3000_tags(scenario: (edit relay) => {
    earlier = seconds_in(status_of(1).airtime)
    _ = relay.begin_200_changes()
    relay.yard = Yard(1, 1.0, seed: 1)
    relay.catch_up()
    expect status_of(1) is Row { tags: "3200/3200", changes: "whole", complete: "yes", .. }
    expect relay.yard.sorting_by == flock(3_200) and relay.yard.lists_finished == 1

    // The list's airtime includes the changes that were given up.
    expect status_of(1).hour == "{(earlier + seconds_in(status_of(1).airtime)).to_fixed(3)}s"
  })
}

test "a gate that sends only short reports is sent whole lists" {
  set_time_limit(120s)
  with_server(allowance: "1h", () => {
    // A listener panics at any frame that isn't a fragment of a whole list.
    var listener = Listener([1])
    for size in [3_000, 3_001] {
      expect upload(1, flock(size), size: size) == "SAVED 1\n"
      listener.listen_for(2m)
      expect status_of(1) is Row { changes: "whole", complete: "yes", .. }
      expect status_of(1).tags == "{size}/{size}" and listener.tags_at(1) == flock(size)
    }
  })
}

test "the gateway writes the list that changes lead to, in ascending order" {
  set_time_limit(120s)
  with_server(allowance: "1h", () => {
    _ = start_command("--port 8090 gateway --gate 1=1 --out yards")
    for tags in [flock(3_000), flock(3_015, first: 26).reversed()] {
      write_file("ewes.txt", list_text(tags))
      expect run_command("--port 8090 send 1 ewes.txt").exit_code == 0
      wait(1m)
    }

    expect status_of(1) is Row { tags: "3015/3015", changes: "65/65", complete: "yes", .. }
    expect read_file("yards/gate-1.txt") == list_text(flock(3_015, first: 26))
  })
}

// ## Retiring

test "a gate is retired whether it's active, stalled, silent or unheard" {
  with_server(() => {
    (kind, pause) = each(("active", 0s), ("stalled", 1m), ("silent", 16m), ("unheard", 0s))
    expect upload(7, flock(100)) == "SAVED 1\n"
    if kind != "unheard" { _ = call(7) }
    wait(pause, jumps: 60)
    while send("gateway", "") != "" {}  // These are the frames that went unanswered.

    expect status_of(7).state == kind and retire(7) == "SAVED 1\n" and read_status().rows.is_empty()
    expect send("gateway", "", 2m) == ""

    power_loss()
    start([])
    expect read_status().rows.is_empty()
  })
}

test "a retirement that can't be read gets no reply, and changes nothing" {
  with_server(() => {
    _ = call(0)
    for junk in ["RETIRE", "RETIRE 0", "RETIRE 256 1", "RETIRE 0 4294967296", "RETIRE 0 1 2"] {
      expect send("office", junk) == ""
    }

    expect read_status().gates() == [0]
  })
}

test "a late copy of an upload doesn't bring back a retired gate" {
  with_server(() => {
    expect upload(7, flock(5)) == "SAVED 1\n" and retire(7) == "SAVED 1\n"
    if each(false, true) {
      power_loss()
      start([])
    }

    expect upload(7, flock(5)) == "SAVED 1\n" and read_status().rows.is_empty()
  })
}

test "a late copy of a retirement doesn't undo a later call or list, even if there was no row" {
  with_server(() => {
    if each(false, true) { _ = call(7) }
    expect retire(7, 11) == "SAVED 11\n" and retire(7, 12) == "SAVED 12\n"
    expect call(7) == "" and upload(7, flock(5)) == "SAVED 1\n"
    if each(false, true) {
      power_loss()
      start([])
    }

    expect retire(7, 11) == "SAVED 11\n" and retire(7, 12) == "SAVED 12\n"
    expect status_of(7) is Row { state: "active", tags: "0/5", .. }
  })
}

test "a frame that's lost as its gate is retired isn't counted against a new gate" {
  with_server(() => {
    expect upload(7, flock(100)) == "SAVED 1\n"
    _ = fragment_in(call(7))
    expect retire(7) == "SAVED 1\n" and call(7) == "" and send("gateway", "", 1m) == ""
    expect status_of(7) is Row { state: "active", speed: "sf7", size: "27", lost: "0/0", .. }
    expect status_of(7) is Row { hour: "0.277s", reserved: "17.723s", .. }
    expect status_of(7) is Row { tags: "-", changes: "-", airtime: "-", complete: "-", .. }
  })
}

test "retiring a gate gives the allowance nothing back, and frees its reserve at once" {
  with_server(allowance: "4s", () => {
    var listener = Listener([1, 3])
    listener.listen_for(1m)
    expect upload(1, flock(1_000)) == "SAVED 1\n"
    listener.listen_for(2m)
    expect 2_500 < listener.airtime_of(1) <= 3_000

    expect retire(3) == "SAVED 1\n"
    _ = listener.air(send("gateway", "")) else panic("no frame went")
    listener.calling = [1]
    listener.listen_for(1m)
    expect listener.airtime_of(1) > 3_500

    expect retire(1) == "SAVED 1\n" and upload(1, flock(1_000, first: 1_001)) == "SAVED 1\n"
    listener.listen_for(5m)
    expect busiest_hour(listener.aired) <= 4_000
  })
}

test "a gate keeps its reserve when another is retired, through a power loss" {
  set_time_limit(120s)
  with_server(allowance: "12s", () => {
    var listener = Listener([1, 3, 4])
    for gate in listener.calling { _ = call(gate) }
    expect upload(4, flock(1_000)) == "SAVED 1\n"
    listener.listen_for(2m)
    listener.calling = [1, 3]
    expect retire(4) == "SAVED 1\n"
    power_loss()
    start([])
    expect read_status().share == "3.000s" and status_of(3).reserved == "2.000s"

    // These take nearly all of gate 3's 2 seconds, after gate 1 has had all that it can get.
    expect upload(1, flock(1_000)) == "SAVED 1\n"
    listener.listen_for(2m)
    expect upload(3, flock(180)) == "SAVED 1\n"
    listener.listen_for(1m)
    expect listener.tags_at(3) == flock(180) and busiest_hour(listener.aired) <= 12_000
  })
}

test "offices that retire gates and send lists at once leave each gate whole or gone" {
  with_server(() => {
    for gate in [1, 2, 3] { _ = call(u8(gate)) }
    requests: List<Request> = [
      :retire(1, 5),
      :retire(1, 5),
      :retire(2, 5),
      :upload(frames.cut(2, 5, flock(4), 0, 4)),
      :upload(frames.cut(3, 5, flock(6), 0, 6)),
    ]
    for i in 0..requests.size { udp_connect_to("office-{i}", 8090) }

    receipts = simulate(only: [], () => {
      tasks.map_index(requests.size, i => send("office-{i}", requests[i].line(), 5s))
    })

    expect receipts.all(it => it == "SAVED 5\n") and status_of(3).tags == "0/6"
    expect read_status().gates() == [3]
      or (read_status().gates() == [2, 3]
        and status_of(2) is Row { state: "unheard", tags: "0/4", .. })
  })
}

// ## The office's `retire`

test "retiring one of three gates leaves the others larger shares, even after a crash" {
  with_server(() => {
    for gate in [1, 2, 3] { _ = call(u8(gate)) }
    expect read_status().share == "6.000s"
    office_retires(3)
    expect read_status().gates() == [1, 2]
      and status_of(1).reserved == "9.000s"
      and status_of(2).reserved == "9.000s"
    expect read_status() is Status { share: "9.000s", spare: "18.000s", .. }

    before = read_status()
    if each(false, true) { power_loss() } else { kill() }
    start([])
    expect read_status() == before
  })
}

test "a mistyped number's list is retired, and retiring a gate with no row changes nothing" {
  with_server(() => {
    for gate in [1, 2] { _ = call(u8(gate)) }
    office_sends(9, flock(10))
    expect status_of(9).state == "unheard" and read_status().share == "9.000s"
    office_retires(9)
    expect read_status().gates() == [1, 2] and read_status().share == "9.000s"

    before = read_status()
    for gate in [9, 200] {
      office_retires(u8(gate))
      expect read_status() == before
    }
  })
}

test "a retired gate that calls again is a new gate" {
  with_server(() => {
    for gate in [1, 2, 3] { _ = call(u8(gate)) }
    office_retires(3)
    expect call(3) == "" and read_status().share == "6.000s"
    expect status_of(3) is Row { state: "active", lost: "0/0", tags: "-", .. }
    expect send("gateway", "", 2m) == ""
  })
}

test "a gate that's retired while a fragment is unanswered is sent nothing more" {
  with_server(() => {
    _ = call(1)
    office_sends(1, flock(200))
    first = fragment_in(send("gateway", ""))
    _ = call(1, first.list, first.end())
    expect fragment_in(send("gateway", "", 1s)).offset == first.end()
    office_retires(1)
    expect send("gateway", "", 5m) == "" and read_status().rows.is_empty()
  })
}

// Gate 1 has finished tags 1 to 100.
fn relay_with_100_tags() -> Relay {
  var relay = Relay {}
  office_sends(1, flock(100))
  relay.catch_up()
  expect status_of(1) is Row { tags: "100/100", changes: "whole", complete: "yes", .. }
  relay
}

test "a retired gate is sent the whole of a list that it already sorts by" {
  with_server(() => {
    var relay = relay_with_100_tags()
    office_retires(1)
    office_sends(1, flock(100))
    expect status_of(1).state == "unheard"
      and status_of(1)
        is Row { tags: "0/100", changes: "whole", complete: "not until it calls", .. }

    relay.catch_up()
    expect status_of(1) is Row { tags: "100/100", changes: "whole", complete: "yes", .. }
    expect relay.yard.sorting_by == flock(100) and relay.yard.lists_finished == 2
  })
}

test "a gate keeps its list when another is retired, and is then sent only its changes" {
  with_server(() => {
    for gate in [1, 2] { _ = call(u8(gate)) }
    var relay = relay_with_100_tags()
    office_retires(2)
    expect status_of(1) is Row { tags: "100/100", changes: "whole", complete: "yes", .. }

    relay.send_list(flock(101))
    relay.air_all()
    expect status_of(1) is Row { tags: "101/101", changes: "1/1", complete: "yes", .. }
    expect relay.yard.sorting_by == flock(101)
  })
}

test "the office is told of a bad gate number, a full disk or a server that isn't running" {
  with_server(() => {
    bad = run_command("--port 8090 retire 256")
    expect bad.exit_code == 2 and bad.stderr.contains("GATE must be from 0 to 255")

    _ = call(1)
    set_disk_fault(:full)
    unsure = run_command("--port 8090 retire 1")
    expect unsure.exit_code == 1 and unsure.stderr.contains("may not have been saved")

    kill()
    unanswered = run_command("--port 8090 retire 1")
    expect unanswered.exit_code == 1 and unanswered.stderr.contains("the server didn't answer")
    expect unsure.stdout == "" and unanswered.stdout == ""
  })
}

test "whatever fails, a gate that the office is told is retired is gone, and no other is touched" {
  set_time_limit(120s)
  with_server(() => {
    _ = relay_with_100_tags()
    expect upload(7, flock(100)) == "SAVED 1\n"
    _ = call(7)
    ran = simulate(() => run_command("--port 8090 retire 7"))
    power_loss()
    start([])
    expect read_status().gates() == [1] or (ran.exit_code != 0 and status_of(7).tags == "0/100")
    expect status_of(1) is Row { tags: "100/100", changes: "whole", complete: "yes", .. }
  })
}

// ## A gateway that's slow to start its frames

test "a gateway that takes up to 5 seconds to start each frame loses nothing" {
  with_server(() => {
    delay = each(0s, 1200ms, 2s, 4900ms)
    var relay = Relay {}
    expect call(1) == ""
    relay.send_list(flock(300))
    while not relay.orders.is_empty() { relay.pass_on(relay.air_late(delay)) }

    expect relay.has_aired_once(flock(300)) and status_of(1).lost == "0/{relay.aired.size}"
    expect status_of(1) is Row { tags: "300/300", changes: "whole", complete: "yes", .. }
    expect seconds_in(status_of(1).airtime) < 4.0
  })
}

type Delay = Int where 0 <= it <= 6_000

// The gate hears only `fastest` and sturdier speeds, so that long frames and reports are tried too.
test "a fragment that's acknowledged in time never counts as lost" (
  delays: [Delay; 4],
  fastest: radio.Speed,
  has_a_list: Bool,
) {
  set_time_limit(120s)
  with_server(allowance: "1h", () => {
    var relay = Relay {}, lost = 0
    if has_a_list {
      _ = relay.yard.listen(:sf12, frames.cut(1, 5, [7], 0, 1).encode())
    }

    relay.send_list(flock(90))
    relay.pass_on(relay.report())
    while relay.yard.sorting_by != flock(90) {
      if relay.next_speed() is some(speed) and Int(speed) >= Int(fastest) {
        relay.pass_on(relay.air_late(Duration.from_ms(delays[relay.aired.size % 4])))
        expect relay.has_aired_once(flock(relay.aired.sum(frame => frame.fragment.tags.size)))
      } else {
        if relay.orders.pop() is not none { lost += 1 }
        relay.wait_for_order()
      }
    }

    expect status_of(1).lost == "{lost}/{lost + relay.aired.size}"
      and status_of(1).complete == "yes"
  })
}

test "an acknowledgment that comes in time counts, even if the server is held up until too late" {
  with_server(() => {
    kill()
    running = start_command("--port 8090 serve")
    wait(1s)
    var relay = Relay {}
    expect call(1) == ""
    relay.send_list(flock(5))
    running.signal(:stop)
    for gate in 2..each(2, 7) { _ = call(u8(gate)) }

    relay.pass_on(relay.air_next())
    wait(20s)
    running.signal(:cont)
    wait(1s)
    expect status_of(1).lost == "0/1"
      and status_of(1) is Row { tags: "5/5", changes: "whole", complete: "yes", .. }
  })
}

test "no list is forecast for before a lost fragment has been noticed" {
  with_server(() => {
    expect call(1) == "" and call(2) == "" and upload(1, flock(5)) == "SAVED 1\n"
    _ = fragment_in(send("gateway", ""))
    expect upload(2, flock(5)) == "SAVED 1\n"
    due = min(status_of(1).forecast(), status_of(2).forecast())
    _ = fragment_in(send("gateway", "", 1m))
    expect Clock.now() <= due
  })
}

test "the allowance and the reserves hold, however late each frame starts" {
  set_time_limit(120s)
  with_server(allowance: "12s", () => {
    var listener = listener_with_gate_2_distant([1, 2, 3])
    listener.listen_for(1m)
    expect upload(2, flock(1_000)) == "SAVED 1\n" and upload(3, flock(1_000)) == "SAVED 1\n"
    for delay in each([4900ms, 0s], [0s, 4900ms], [4900ms, 4900ms]) {
      listener.delay = delay
      listener.listen_for(40m)
    }

    expect 8_000 < busiest_hour(listener.aired) <= 10_000
    expect upload(1, flock(180, first: 1_001)) == "SAVED 1\n"
    listener.listen_for(2m)
    expect listener.tags_at(1) == flock(180, first: 1_001)
      and busiest_hour(listener.aired) <= 12_000
  })
}

// ## Outages

// Sends gate 1 tags 1 to 300, and loses the first so many fragments.
fn relay_after_losing(fragments: Size) -> Relay {
  var relay = Relay {}
  expect call(1) == ""
  relay.send_list(flock(300))
  for _ in 0..fragments {
    _ = relay.orders.remove(0)
    for line in send("gateway", "", 20s).lines() { relay.orders.push(line) }
  }

  relay
}

test "after a short outage a gate is tried at its old speed, and goes on at that" {
  with_server(() => {
    lost = each(5, 3, 4)
    var relay = relay_after_losing(lost)
    expect (status_of(1).state == "stalled") == (lost == 5) and relay.next_speed() != :sf7
    relay.pass_on(if lost == 5 { relay.report() } else { relay.air_late(0s) })
    expect relay.next_speed() == :sf7

    relay.air_all()
    expect status_of(1) is Row { tags: "300/300", changes: "whole", complete: "yes", .. }
    expect seconds_in(status_of(1).airtime) < 13.0
    expect status_of(1).speed == "sf7" and status_of(1).lost == "{lost}/{lost + relay.aired.size}"
  })
}

test "a gate whose signal has really faded is tried at its old speed just once" {
  set_time_limit(120s)
  with_server(() => {
    var relay = relay_after_losing(5), speeds = List<radio.Speed>()
    relay.pass_on(relay.report())
    while relay.yard.sorting_by != flock(300) {
      if relay.next_speed() is some(speed) { speeds.push(speed) }
      if relay.next_speed() == :sf12 {
        relay.pass_on(relay.air_late(0s))
      } else {
        relay.orders.clear()
        relay.wait_for_order()
      }
    }

    expect speeds[..2] == [:sf7, :sf12] and speeds.count(it => it == :sf7) == 1
    expect status_of(1) is Row { tags: "300/300", changes: "whole", complete: "yes", .. }
  })
}

// ## Gates that seldom call

test "a gate that calls every 30 minutes gets its list, while another has a long one" {
  set_time_limit(120s)
  with_server(() => {
    var listener = Listener([7])
    for minutes in 0..125 {
      if minutes == 20 { office_sends(1, flock(100_000)) }
      if minutes == 25 { office_sends(2, flock(100)) }
      listener.calling = [if minutes % 30 == 0 { 2 } else { 1 }]
      listener.listen_for(10s)
      listener.calling = [1]
      listener.listen_until(1m * (minutes + 1))
    }

    expect status_of(2).complete == "yes" and listener.tags_at(2) == flock(100)
    expect busiest_hour(listener.aired) <= 36_000
  })
}

test "a silent gate's share isn't spare for two hours, while it has a list coming" {
  set_time_limit(120s)
  with_server(() => {
    var listener = Listener([1])
    _ = call(2)
    listener.listen_until(20m)
    expect status_of(2).state == "silent"
    expect read_status() is Status { share: "9.000s", spare: "27.000s", .. }

    office_sends(2, flock(100))
    for (time, spare) in [(20m, "18.000s"), (119m, "18.000s"), (121m, "27.000s")] {
      listener.listen_until(time)
      expect read_status().spare == spare and status_of(1).reserved == "9.000s"
      expect status_of(2) is Row { state: "silent", complete: "not until it calls", .. }
      expect listener.aired.is_empty()
    }
  })
}

test "a kept share is lent out as soon as its two hours are up, and is forecast to be" {
  set_time_limit(120s)
  with_server(allowance: "4s", () => {
    var listener = Listener([1])
    due = Clock.now() + 2h
    _ = call(2)
    wait(100m, jumps: 10)
    office_sends(2, flock(100))
    office_sends(1, flock(320))
    listener.listen_until(119m + 10s)
    expect 2_500 < listener.airtime_of(1) <= 3_000 and 0s <= status_of(1).forecast() - due <= 10s

    _ = fragment_in(send("gateway", "", 2m))
    expect 0s <= Clock.now() - due <= 1s
  })
}

// ## The gateway alone

// The test plays the server.
fn with_gateway(scenario: fn(scenarios.HostProcess)) {
  scenarios.run(main, autostart: false, () => {
    udp_listen_at("server", 9000)
    running = start_command("--port 9000 gateway --gate 7=1")
    expect send("server", "", 1s) == "HEARD 0700000000000000\n"
    scenario(running)
  })
}

// An order for the whole of a list.
fn order_line(number: Int, speed: radio.Speed = :sf7, tags: Size = 2) -> Text {
  protocol.Order { number, speed, frame: frames.cut(7, 5, flock(tags), 0, tags).encode() }.line()
}

test "the gateway puts an order on the air once, however often it arrives" {
  with_gateway(running => {
    expect send("server", order_line(1), 1s) == "HEARD 070000000500000200000005\n"
    expect send("server", order_line(1), 1s) == ""
    expect running.stdout()
      == "gate 7: tags 1 to 2 at sf7, 62 ms, acknowledged\ngate 7 has a new list of 2 tags\n"
  })
}

test "the gateway prints the changes that it airs" {
  with_gateway(running => {
    _ = send("server", order_line(1), 1s)
    for number, fragment in [
      frames.cut(7, 6, [5, 1, 2, 3], 0, 3),
      frames.cut(7, 6, [5, 1, 2, 3], 3, 1),
      frames.cut(7, 8, [6], 0, 1),
    ] {
      frame = frames.Frame { kind: :changes, fragment }.encode()
      _ = send("server", protocol.Order { number: number + 2, speed: :sf7, frame }.line(), 1s)
    }

    expect running.stdout().lines()[2..] == [
      "gate 7: changes 1 to 2 at sf7, 67 ms, acknowledged",
      "gate 7: changes 3 to 3 at sf7, 52 ms, acknowledged",
      "gate 7 has a new list of 5 tags",
      "gate 7: no changes at sf7, 52 ms, acknowledged",
      "gate 7 has a new list of 5 tags",
    ]
  })
}

test "the gateway airs an order within 5 seconds or never, whatever the date does" {
  with_gateway(running => {
    (pause, frames_aired) = each((3900ms, 1), (5001ms, 0), (45s, 0))
    wait(each(0s, 850ms, 28s))
    running.signal(:stop)
    _ = send("server", order_line(1), pause)
    move_clock(each(0s, -pause, 1h))
    running.signal(:cont)
    wait(1s)
    expect running.stdout().count(" ms, ") == frames_aired

    // A repeat doesn't give an order more time, and a new order goes as usual.
    _ = send("server", order_line(1))
    _ = send("server", order_line(2))
    wait(1s)
    expect running.stdout().count(" ms, ") == frames_aired + 1
  })
}

test "an order that comes during a long frame follows it only if that's within 5 seconds" {
  with_gateway(running => {
    // With its acknowledgment, the first takes 10 seconds.
    _ = send("server", order_line(1, :sf12, tags: 40), 4s)
    _ = send("server", order_line(2, :sf8), 3s)
    _ = send("server", order_line(3, :sf9))
    wait(5s)
    expect running.stdout().lines().filter(line => line.starts_with("gate 7:")) == [
      "gate 7: tags 1 to 40 at sf12, 9020 ms, acknowledged",
      "gate 7: tags 1 to 2 at sf8, dropped as too late",
      "gate 7: tags 1 to 2 at sf9, 206 ms, acknowledged",
    ]
  })
}

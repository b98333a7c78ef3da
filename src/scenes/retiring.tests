// Retiring a gate, by datagram and by the office's command.
import tasks
import server/scenarios {
  kill, power_loss, run_command, set_disk_fault, start, udp_connect_to, wait,
}
import ../frames
import ../protocol { Request }
import ../testing/fake_gateways { Listener, relay_with_100_tags }
import ../testing/fixtures { busiest_hour, flock }
import ../testing/scene {
  call, fragment_in, office_retires, office_sends, read_status, retire, send, status_of, upload,
  with_server,
}
import ../testing/status_table { Row, Status }
import ../uploads

with scenarios

test "a gate is retired whether it's active, stalled, silent or unheard" {
  with_server(() => {
    (kind, pause) = each(("active", 0s), ("stalled", 1m), ("silent", 16m), ("unheard", 0s))
    expect upload(7, flock(100)) == "SAVED 1\n"
    if kind != "unheard" { _ = call(7) }
    wait(pause, jumps: 60)
    while send("gateway", "") != "" {}  // These are the frames that went unanswered.

    expect status_of(7).state == kind and retire(7) == "SAVED 1\n" and read_status().rows.is_empty()
    expect send("gateway", "", 2m) == ""

    power_loss()
    start([])
    expect read_status().rows.is_empty()
  })
}

test "a retirement that can't be read gets no reply, and changes nothing" {
  with_server(() => {
    _ = call(0)
    for junk in ["RETIRE", "RETIRE 0", "RETIRE 256 1", "RETIRE 0 4294967296", "RETIRE 0 1 2"] {
      expect send("office", junk) == ""
    }

    expect read_status().gates() == [0]
  })
}

test "a late copy of an upload doesn't bring back a retired gate" {
  with_server(() => {
    expect upload(7, flock(5)) == "SAVED 1\n" and retire(7) == "SAVED 1\n"
    if each(false, true) {
      power_loss()
      start([])
    }

    expect upload(7, flock(5)) == "SAVED 1\n" and read_status().rows.is_empty()
  })
}

test "a late copy of a retirement doesn't undo a later call or list, even if there was no row" {
  with_server(() => {
    if each(false, true) { _ = call(7) }
    expect retire(7, 11) == "SAVED 11\n" and retire(7, 12) == "SAVED 12\n"
    expect call(7) == "" and upload(7, flock(5)) == "SAVED 1\n"
    if each(false, true) {
      power_loss()
      start([])
    }

    expect retire(7, 11) == "SAVED 11\n" and retire(7, 12) == "SAVED 12\n"
    expect status_of(7) is Row { state: "active", tags: "0/5", .. }
  })
}

test "a frame that's lost as its gate is retired isn't counted against a new gate" {
  with_server(() => {
    expect upload(7, flock(100)) == "SAVED 1\n"
    _ = fragment_in(call(7))
    expect retire(7) == "SAVED 1\n" and call(7) == "" and send("gateway", "", 1m) == ""
    expect status_of(7) is Row { state: "active", speed: "sf7", size: "27", lost: "0/0", .. }
    expect status_of(7) is Row { hour: "0.277s", reserved: "17.723s", .. }
    expect status_of(7) is Row { tags: "-", changes: "-", airtime: "-", complete: "-", .. }
  })
}

test "retiring a gate gives the allowance nothing back, and frees its reserve at once" {
  with_server(allowance: "4s", () => {
    var listener = Listener([1, 3])
    listener.listen_for(1m)
    expect upload(1, flock(1_000)) == "SAVED 1\n"
    listener.listen_for(2m)
    expect 2_500 < listener.airtime_of(1) <= 3_000

    expect retire(3) == "SAVED 1\n"
    _ = listener.air(send("gateway", "")) else panic("no frame went")
    listener.calling = [1]
    listener.listen_for(1m)
    expect listener.airtime_of(1) > 3_500

    expect retire(1) == "SAVED 1\n" and upload(1, flock(1_000, first: 1_001)) == "SAVED 1\n"
    listener.listen_for(5m)
    expect busiest_hour(listener.aired) <= 4_000
  })
}

test "a gate keeps its reserve when another is retired, through a power loss" {
  set_time_limit(120s)
  with_server(allowance: "12s", () => {
    var listener = Listener([1, 3, 4])
    for gate in listener.calling { _ = call(gate) }
    expect upload(4, flock(1_000)) == "SAVED 1\n"
    listener.listen_for(2m)
    listener.calling = [1, 3]
    expect retire(4) == "SAVED 1\n"
    power_loss()
    start([])
    expect read_status().share == "3.000s" and status_of(3).reserved == "2.000s"

    // These take nearly all of gate 3's 2 seconds, after gate 1 has had all that it can get.
    expect upload(1, flock(1_000)) == "SAVED 1\n"
    listener.listen_for(2m)
    expect upload(3, flock(180)) == "SAVED 1\n"
    listener.listen_for(1m)
    expect listener.tags_at(3) == flock(180) and busiest_hour(listener.aired) <= 12_000
  })
}

test "offices that retire gates and send lists at once leave each gate whole or gone" {
  with_server(() => {
    for gate in [1, 2, 3] { _ = call(u8(gate)) }
    requests: List<Request> = [
      :retire(1, 5),
      :retire(1, 5),
      :retire(2, 5),
      :upload(uploads.cut(2, 5, flock(4), 0, 4)),
      :upload(uploads.cut(3, 5, flock(6), 0, 6)),
    ]
    for i in 0..requests.size { udp_connect_to("office-{i}", 8090) }

    receipts = simulate(only: [], () => {
      tasks.map_index(requests.size, i => send("office-{i}", requests[i].line(), 5s))
    })

    expect receipts.all(it => it == "SAVED 5\n") and status_of(3).tags == "0/6"
    expect read_status().gates() == [3]
      or (read_status().gates() == [2, 3]
        and status_of(2) is Row { state: "unheard", tags: "0/4", .. })
  })
}

// ## The office's `retire`

test "retiring one of three gates leaves the others larger shares, even after a crash" {
  with_server(() => {
    for gate in [1, 2, 3] { _ = call(u8(gate)) }
    expect read_status().share == "6.000s"
    office_retires(3)
    expect read_status().gates() == [1, 2]
      and status_of(1).reserved == "9.000s"
      and status_of(2).reserved == "9.000s"
    expect read_status() is Status { share: "9.000s", spare: "18.000s", .. }

    before = read_status()
    if each(false, true) { power_loss() } else { kill() }
    start([])
    expect read_status() == before
  })
}

test "a mistyped number's list is retired, and retiring a gate with no row changes nothing" {
  with_server(() => {
    for gate in [1, 2] { _ = call(u8(gate)) }
    office_sends(9, flock(10))
    expect status_of(9).state == "unheard" and read_status().share == "9.000s"
    office_retires(9)
    expect read_status().gates() == [1, 2] and read_status().share == "9.000s"

    before = read_status()
    for gate in [9, 200] {
      office_retires(u8(gate))
      expect read_status() == before
    }
  })
}

test "a retired gate that calls again is a new gate" {
  with_server(() => {
    for gate in [1, 2, 3] { _ = call(u8(gate)) }
    office_retires(3)
    expect call(3) == "" and read_status().share == "6.000s"
    expect status_of(3) is Row { state: "active", lost: "0/0", tags: "-", .. }
    expect send("gateway", "", 2m) == ""
  })
}

test "a gate that's retired while a fragment is unanswered is sent nothing more" {
  with_server(() => {
    _ = call(1)
    office_sends(1, flock(200))
    first = fragment_in(send("gateway", ""))
    _ = call(1, first.list, first.end())
    expect fragment_in(send("gateway", "", 1s)).offset == first.end()
    office_retires(1)
    expect send("gateway", "", 5m) == "" and read_status().rows.is_empty()
  })
}

test "a retired gate is sent the whole of a list that it already sorts by" {
  with_server(() => {
    var relay = relay_with_100_tags()
    office_retires(1)
    office_sends(1, flock(100))
    expect status_of(1).state == "unheard"
      and status_of(1)
        is Row { tags: "0/100", changes: "whole", complete: "not until it calls", .. }

    relay.catch_up()
    expect status_of(1) is Row { tags: "100/100", changes: "whole", complete: "yes", .. }
    expect relay.yard.sorting_by == flock(100) and relay.yard.lists_finished == 2
  })
}

test "a gate keeps its list when another is retired, and is then sent only its changes" {
  with_server(() => {
    for gate in [1, 2] { _ = call(u8(gate)) }
    var relay = relay_with_100_tags()
    office_retires(2)
    expect status_of(1) is Row { tags: "100/100", changes: "whole", complete: "yes", .. }

    relay.send_list(flock(101))
    relay.air_all()
    expect status_of(1) is Row { tags: "101/101", changes: "1/1", complete: "yes", .. }
    expect relay.yard.sorting_by == flock(101)
  })
}

test "the office is told of a bad gate number, a full disk or a server that isn't running" {
  with_server(() => {
    bad = run_command("--port 8090 retire 256")
    expect bad.exit_code == 2 and bad.stderr.contains("GATE must be from 0 to 255")

    _ = call(1)
    set_disk_fault(:full)
    unsure = run_command("--port 8090 retire 1")
    expect unsure.exit_code == 1 and unsure.stderr.contains("may not have been saved")

    kill()
    unanswered = run_command("--port 8090 retire 1")
    expect unanswered.exit_code == 1 and unanswered.stderr.contains("the server didn't answer")
    expect unsure.stdout == "" and unanswered.stdout == ""
  })
}

test "whatever fails, a gate that the office is told is retired is gone, and no other is touched" {
  set_time_limit(120s)
  with_server(() => {
    _ = relay_with_100_tags()
    expect upload(7, flock(100)) == "SAVED 1\n"
    _ = call(7)
    ran = simulate(() => run_command("--port 8090 retire 7"))
    power_loss()
    start([])
    expect read_status().gates() == [1] or (ran.exit_code != 0 and status_of(7).tags == "0/100")
    expect status_of(1) is Row { tags: "100/100", changes: "whole", complete: "yes", .. }
  })
}

// How a list goes out to one gate, within the allowance.
import server/scenarios {
  kill, move_clock, power_loss, set_disk_fault, start, start_command, udp_connect_to, wait,
}
import ../protocol { Request }
import ../testing/fake_gateways { Listener, Relay }
import ../testing/fixtures { bare_call, busiest_hour, flock }
import ../testing/scene { call, fragment_in, read_status, send, status_of, upload, with_server }
import ../testing/status_table { Row }

with scenarios

test "a list goes out once its gate calls, and is complete only when all of it is acknowledged" {
  with_server(() => {
    expect upload(7, flock(30)) == "SAVED 1\n"
    first = fragment_in(call(7))
    expect first.offset == 0 and first.total == 30 and first.entries == flock(first.entries.size)

    _ = call(7, first.list, first.end())
    second = fragment_in(send("gateway", "", 1s))
    expect second.offset == first.end() and second.end() == 30
    expect status_of(7).tags == "{first.end()}/30"

    expect call(7, first.list, 30) == ""
      and status_of(7) is Row { tags: "30/30", complete: "yes", .. }
    expect send("gateway", "", 1m) == ""
  })
}

test "orders go to whoever passed on the latest report, from any gate" {
  with_server(() => {
    udp_connect_to("second gateway", 8090)
    expect call(1) == "" and send("second gateway", Request.heard(bare_call(2)).line()) == ""
    expect upload(1, flock(5)) == "SAVED 1\n"
    expect fragment_in(send("second gateway", "")).gate == 1 and send("gateway", "", 1m) == ""
  })
}

test "a server that has lost its data doesn't take the list that a gate holds for a new one" {
  with_server(() => {
    var listener = Listener([7])
    expect upload(7, flock(5)) == "SAVED 1\n"
    listener.listen_for(1m)
    kill()
    _ = start_command("--port 8090 serve --data empty")
    wait(1s)

    expect read_status().rows.is_empty() and upload(7, flock(5, first: 1_001)) == "SAVED 1\n"
    listener.listen_for(1m)
    expect listener.tags_at(7) == flock(5, first: 1_001)
  })
}

test "a fragment that isn't acknowledged is sent again, smaller and at a sturdier speed" {
  with_server(() => {
    expect upload(7, flock(100)) == "SAVED 1\n"
    first = call(7)
    second = send("gateway", "", 7s)
    expect first.contains(" sf7 ") and second.contains(" sf8 ")
    expect fragment_in(second).offset == 0
    expect fragment_in(second).entries.size < fragment_in(first).entries.size
  })
}

test "neither a power loss nor a change of date gives the radio more airtime" {
  set_time_limit(120s)
  with_server(allowance: "4s", () => {
    expect upload(7, flock(700)) == "SAVED 1\n"
    var listener = Listener([7])
    listener.listen_for(5m)
    sent = listener.aired.size
    expect busiest_hour(listener.aired) > 3_500

    move_clock(each(2h, -2h))
    listener.listen_for(1m)
    power_loss()
    start([])
    listener.listen_for(53m)
    expect listener.aired.size == sent

    listener.listen_for(3m)
    expect listener.tags_at(7) == flock(700) and busiest_hour(listener.aired) <= 4_000
  })
}

test "after a restart with a smaller allowance, what was spent still counts" {
  with_server(() => {
    var relay = Relay {}
    relay.send_list(flock(300))
    relay.catch_up()
    kill()
    _ = start_command("--port 8090 serve --allowance 3s")
    wait(1s)

    relay.pass_on(relay.report())
    relay.send_list(flock(301))
    expect relay.orders.is_empty() and send("gateway", "", 10s) == ""
    expect read_status().summary
      == "spent 3.005s of 3.000s in the last hour, share 1.500s, spare 0.000s"
    expect status_of(1) is Row { reserved: "0.000s", tags: "0/301", changes: "0/1", .. }
  })
}

test "nothing goes on the air unless its booking was saved, and saved in time" {
  with_server(() => {
    expect call(7) == "" and upload(7, flock(100)) == "SAVED 1\n"
    _ = fragment_in(send("gateway", ""))
    set_disk_fault(each<scenarios.DiskFault>(:full, :slow(6s)))
    expect send("gateway", "", 1m) == ""

    set_disk_fault(:ok)
    expect fragment_in(send("gateway", "", 2m)).offset == 0
  })
}

test "whatever fails, the allowance holds and a saved list arrives intact" {
  set_time_limit(120s)
  with_server(allowance: "3s", () => {
    expect upload(7, flock(320)) == "SAVED 1\n"
    var listener = Listener([7])
    simulate(() => listener.listen_for(1s))
    listener.listen_for(1m)
    expect 0 < listener.tags_at(7).size < 320

    // After a loss the server slows down for a while, so the rest may take more than one hour.
    for _ in 0..4 {
      wait(1h, jumps: 10)
      listener.listen_for(1m)
    }

    expect listener.tags_at(7) == flock(320) and busiest_hour(listener.aired) <= 3_000
  })
}

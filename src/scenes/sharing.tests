// How several gates share the airtime.
import server/scenarios { power_loss, start, wait }
import ../frames { GateId }
import ../testing/fake_gateways { Listener, listener_with_gate_2_distant }
import ../testing/fixtures { busiest_hour, flock }
import ../testing/scene {
  call, fragment_in, office_retires, office_sends, read_status, send, status_of, upload,
  with_server,
}
import ../testing/status_table { Row, Status, seconds_in }

with scenarios

const longest_near_frame = 400

test "a gate's share is kept for over an hour, while a distant and a near one take the rest" {
  set_time_limit(120s)
  with_server(allowance: "12s", () => {
    var listener = listener_with_gate_2_distant(each<List<GateId>>([1, 2, 3], [3, 1, 2]))
    listener.listen_for(1m)
    expect upload(2, flock(1_000)) == "SAVED 1\n" and upload(3, flock(1_000)) == "SAVED 1\n"
    listener.listen_for(40m)
    power_loss()
    start([])
    listener.listen_for(40m)
    expect 8_000 < busiest_hour(listener.aired) <= 10_000
    expect listener.airtime_of(2) > 6_000 and listener.airtime_of(3) > 6_000

    // These take nearly all of its 2 seconds.
    expect upload(1, flock(180, first: 1_001)) == "SAVED 1\n"
    listener.listen_for(1m)
    expect listener.tags_at(1) == flock(180, first: 1_001) and listener.airtime_of(1) > 1_800
    expect busiest_hour(listener.aired) <= 12_000
  })
}

test "a gate keeps its reserve while others fall silent, come back and join" {
  set_time_limit(120s)
  with_server(allowance: "24s", () => {
    var listener = listener_with_gate_2_distant([5, 1, 2, 3])
    listener.listen_for(2m)
    listener.calling = [5, 2, 3]
    listener.listen_for(16m)
    expect status_of(1).state == "silent"

    // Gate 1 has no list yet, so its share is lent out, and little but gate 5's is left.
    for gate in [2, 3, 4] {
      expect upload(u8(gate), flock(3_000), size: 3_000) == "SAVED 1\n"
    }

    listener.listen_for(5m)
    expect 19_000 < busiest_hour(listener.aired) <= 21_000 and status_of(5).reserved == "3.000s"

    expect upload(1, flock(3_000), size: 3_000) == "SAVED 1\n"
    listener.calling.push(1)
    listener.listen_for(3m)
    expect status_of(1).state == "active" and status_of(5).reserved == "3.000s"
    expect busiest_hour(listener.aired) <= 21_000

    // A fifth gate makes every share smaller.
    listener.calling.push(4)
    listener.listen_for(3m)
    expect status_of(4).state == "active" and status_of(5).reserved == "2.400s"

    expect upload(5, flock(1_000)) == "SAVED 1\n"
    listener.listen_for(1m)
    expect listener.airtime_of(5) > 2_400 - longest_near_frame

    // The newcomers have their shares within the hour.
    listener.listen_for(55m)
    expect [1, 4].all(gate => listener.airtime_of(u8(gate)) > 2_400 - longest_near_frame)
    expect busiest_hour(listener.aired) <= 24_000
  })
}

test "whatever fails, gates that compete stay within the allowance and out of another's reserve" {
  set_time_limit(120s)
  with_server(allowance: "3s", () => {
    var listener = listener_with_gate_2_distant([1, 2, 3])
    listener.listen_for(1m)
    expect upload(2, flock(400)) == "SAVED 1\n" and upload(3, flock(400)) == "SAVED 1\n"
    simulate(() => listener.listen_for(1s))
    listener.listen_for(2m)
    expect seconds_in(read_status().spent) >= 1.0 and busiest_hour(listener.aired) <= 2_500

    // An order that the network loses is booked and never aired, and all of one gate's may be.
    expect listener.airtime_of(2) + listener.airtime_of(3) > 0

    expect upload(1, flock(40, first: 1_001)) == "SAVED 1\n"
    listener.listen_for(1m)
    expect listener.tags_at(1) == flock(40, first: 1_001) and busiest_hour(listener.aired) <= 3_000
  })
}

test "the allowance and the reserves hold, however late each frame starts" {
  set_time_limit(120s)
  with_server(allowance: "12s", () => {
    var listener = listener_with_gate_2_distant([1, 2, 3])
    listener.listen_for(1m)
    expect upload(2, flock(1_000)) == "SAVED 1\n" and upload(3, flock(1_000)) == "SAVED 1\n"
    for delay in each([4900ms, 0s], [0s, 4900ms], [4900ms, 4900ms]) {
      listener.delay = delay
      listener.listen_for(40m)
    }

    expect 8_000 < busiest_hour(listener.aired) <= 10_000
    expect upload(1, flock(180, first: 1_001)) == "SAVED 1\n"
    listener.listen_for(2m)
    expect listener.tags_at(1) == flock(180, first: 1_001)
      and busiest_hour(listener.aired) <= 12_000
  })
}

// ## Gates that seldom call

test "a gate that calls every 30 minutes gets its list, while another has a long one" {
  set_time_limit(120s)
  with_server(() => {
    var listener = Listener([7])
    for minutes in 0..125 {
      if minutes == 20 { office_sends(1, flock(100_000)) }
      if minutes == 25 { office_sends(2, flock(100)) }
      listener.calling = [if minutes % 30 == 0 { 2 } else { 1 }]
      listener.listen_for(10s)
      listener.calling = [1]
      listener.listen_until(1m * (minutes + 1))
    }

    expect status_of(2).complete == "yes" and listener.tags_at(2) == flock(100)
    expect busiest_hour(listener.aired) <= 36_000
  })
}

test "a silent gate's share isn't spare for two hours, while it has a list coming" {
  set_time_limit(120s)
  with_server(() => {
    var listener = Listener([1])
    _ = call(2)
    listener.listen_until(20m)
    expect status_of(2).state == "silent"
    expect read_status() is Status { share: "9.000s", spare: "27.000s", .. }

    office_sends(2, flock(100))
    for (time, spare) in [(20m, "18.000s"), (119m, "18.000s"), (121m, "27.000s")] {
      listener.listen_until(time)
      expect read_status().spare == spare and status_of(1).reserved == "9.000s"
      expect status_of(2) is Row { state: "silent", complete: "not until it calls", .. }
      expect listener.aired.is_empty()
    }
  })
}

test "a kept share is lent out as soon as its two hours are up, and is forecast to be" {
  set_time_limit(120s)
  with_server(allowance: "4s", () => {
    var listener = Listener([1])
    due = Clock.now() + 2h
    _ = call(2)
    wait(100m, jumps: 10)
    office_sends(2, flock(100))
    office_sends(1, flock(320))
    listener.listen_until(119m + 10s)
    expect 2_500 < listener.airtime_of(1) <= 3_000 and 0s <= status_of(1).forecast() - due <= 10s

    _ = fragment_in(send("gateway", "", 2m))
    expect 0s <= Clock.now() - due <= 1s
  })
}

test "a kept share is lent out as soon as its gate is retired" {
  set_time_limit(120s)
  with_server(() => {
    var listener = Listener([1])
    _ = call(2)
    listener.listen_until(20m)
    office_sends(2, flock(100))
    office_sends(1, flock(5_000))
    listener.listen_until(25m)
    expect listener.airtime_of(1) == 26_866 and status_of(1).hour == "26.866s"

    office_retires(2)
    listener.listen_for(1m)
    expect read_status().summary
      == "spent 35.866s of 36.000s in the last hour, share 18.000s, spare 0.134s"
  })
}

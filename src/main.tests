// These tests run the real main on a simulated disk, network and clock.
import tasks
import server/scenarios {
  checkpoint, kill, power_loss, send_sigterm, set_disk_fault, start, udp_connect_to, wait,
  write_bytes,
}
import ./frames { GateId, Report, TagCount }
import ./protocol { Request }
import ./station { flock }
import ./tags { Tag }

with scenarios

fn with_server(scenario: fn()) {
  scenarios.run(main, settings: ["--port", "8090", "serve"], () => {
    udp_connect_to("gateway", 8090)
    udp_connect_to("office", 8090)
    scenario()
  })
}

// Sends a datagram, unless it's empty, and returns the next one that arrives within the limit.
fn send(client: Str, text: Str, limit: Duration = 100ms) -> Text {
  write_bytes(client, text, limit).bytes().utf8_lossy()
}

fn call(gate: GateId, list: u32 = 0, held: TagCount = 0) -> Text {
  send("gateway", Request.heard(Report { gate, list, held }).line())
}

fn upload(gate: GateId, tags: [Tag], offset: TagCount = 0, size: Size = 1_000) -> Text {
  send("office", Request.upload(frames.cut(gate, 1, tags, offset, size)).line(), 5s)
}

// Returns the words of a gate's line in the status report.
fn status_of(gate: GateId) -> List<Text> {
  report = send("office", "STATUS")
  line = report.lines().first_where(line => line.trim().starts_with("{gate} ")) else return []
  line.words().map(word => "{word}")
}

test "a gate is active for 15 minutes after it calls, even across a restart" {
  with_server(() => {
    expect status_of(7).is_empty()
    expect call(7) == ""
    kill()
    start([])
    wait(14m)
    expect status_of(7).has("active")
    wait(1m)
    expect status_of(7).has("silent")
  })
}

test "a datagram that isn't a request gets no reply, and changes nothing" {
  with_server(() => {
    for junk in ["HEARD", "HEARD 07", "HEARD 07zz", "HEARD 0700000000ffffff", "status", "\0"] {
      expect send("gateway", junk) == ""
    }

    expect status_of(7).is_empty()
  })
}

test "the server stops promptly when it's told to" {
  with_server(() => {
    since = checkpoint()
    send_sigterm()
    expect since.exit_codes() == [0] and checkpoint().at - since.at < 1000
  })
}

// ## Uploads

test "a list is saved once all of it has come, and outlasts a power loss" {
  with_server(() => {
    expect upload(7, flock(5), size: 2) == "HELD 1 2\n"
    expect upload(7, flock(5), offset: 4) == "HELD 1 2\n"
    expect status_of(7).is_empty()
    expect upload(7, flock(5), offset: 2) == "SAVED 1\n"
    power_loss()
    start([])
    expect status_of(7)[..3] == ["7", "unheard", "0/5"]
  })
}

test "a list that names a tag twice is refused, and the earlier list stays" {
  with_server(() => {
    expect upload(7, flock(5)) == "SAVED 1\n"
    expect send("office", "LIST 7 9 2 0 982000000000001 982000000000001")
      == "REPEATED 9 982000000000001\n"
    expect status_of(7).has("0/5")
  })
}

test "a list isn't called saved while the disk is full" {
  with_server(() => {
    set_disk_fault(:full)
    expect upload(7, flock(5)) == "UNSURE 1\n"
    set_disk_fault(:ok)
    wait(1m)
    expect upload(7, flock(5)) == "SAVED 1\n"
  })
}

test "lists that are uploaded for one gate at once aren't mixed" {
  with_server(() => {
    for i in 0..3 { udp_connect_to("office-{i}", 8090) }

    receipts = simulate(only: [], () => tasks.map_index(3, i => {
      pieces =
        [0, 2].map(offset => frames.cut(7, u32(i), flock(3 + i, 100 * i), offset, 2 + offset))
      pieces.map(piece => send("office-{i}", Request.upload(piece).line(), 5s)).join("")
    }))

    expect receipts == List.filled_by(3, i => "HELD {i} 2\nSAVED {i}\n")
    expect status_of(7)[2] is "0/3" | "0/4" | "0/5"
  })
}

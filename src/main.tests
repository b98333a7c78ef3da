// These tests run the real main on a simulated disk, network and clock.
import server/scenarios { checkpoint, kill, send_sigterm, start, udp_connect_to, wait, write_bytes }
import ./frames { GateId, Report, TagCount }
import ./protocol { Request }

with scenarios

fn with_server(scenario: fn()) {
  scenarios.run(main, settings: ["--port", "8090", "serve"], () => {
    udp_connect_to("gateway", 8090)
    udp_connect_to("office", 8090)
    scenario()
  })
}

// Sends a datagram, unless it's empty, and returns the next one that arrives within the limit.
fn send(client: Str, text: Str, limit: Duration = 100ms) -> Text {
  write_bytes(client, text, limit).bytes().utf8_lossy()
}

fn call(gate: GateId, list: u32 = 0, held: TagCount = 0) -> Text {
  send("gateway", Request.heard(Report { gate, list, held }).line())
}

// Returns the words of a gate's line in the status report.
fn status_of(gate: GateId) -> List<Text> {
  report = send("office", "STATUS")
  line = report.lines().first_where(line => line.trim().starts_with("{gate} ")) else return []
  line.words().map(word => "{word}")
}

test "a gate is active for 15 minutes after it calls, even across a restart" {
  with_server(() => {
    expect status_of(7).is_empty()
    expect call(7) == ""
    kill()
    start([])
    wait(14m)
    expect status_of(7).has("active")
    wait(1m)
    expect status_of(7).has("silent")
  })
}

test "a datagram that isn't a request gets no reply, and changes nothing" {
  with_server(() => {
    for junk in ["HEARD", "HEARD 07", "HEARD 07zz", "HEARD 0700000000ffffff", "status", "\0"] {
      expect send("gateway", junk) == ""
    }

    expect status_of(7).is_empty()
  })
}

test "the server stops promptly when it's told to" {
  with_server(() => {
    since = checkpoint()
    send_sigterm()
    expect since.exit_codes() == [0] and checkpoint().at - since.at < 1000
  })
}

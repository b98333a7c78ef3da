// A scene runs the real main on a simulated disk, network and clock. These are the steps that it
// takes as the office and as the gateway. For a gateway with gates, see fake_gateways.tests.
import server/scenarios { run_command, udp_connect_to, write_bytes, write_file }
import ../frames { Fragment, GateId, Report, EntryCount }
import ../main
import ../protocol { Order, Request }
import ../tags { Tag, tag_text }
import ../uploads
import ./status_table { Row, Status, parse_status }

pub fn with_server(allowance: Str = "36s", scenario: fn()) {
  scenarios.run(main.main, settings: ["--port", "8090", "serve", "--allowance", allowance], () => {
    udp_connect_to("gateway", 8090)
    udp_connect_to("office", 8090)
    scenario()
  })
}

// Sends a datagram, unless it's empty, and returns the next one that arrives within the limit.
pub fn send(client: Str, text: Str, limit: Duration = 100ms) -> Text {
  write_bytes(client, text, limit).bytes().utf8_lossy()
}

// ## As the gateway

pub fn call(gate: GateId, list: u32 = 0, held: EntryCount = 0) -> Text {
  send("gateway", Request.heard(Report { gate, list, held }).line())
}

pub fn order_in(text: Str) -> Order { protocol.parse_order(text) else panic("that isn't an order") }

pub fn fragment_in(text: Str) -> Fragment {
  frames.decode_fragment(order_in(text).frame) else panic("that isn't a fragment")
}

// ## The office's datagrams

pub fn upload(gate: GateId, tags: [Tag], offset: EntryCount = 0, size: Size = 1_000) -> Text {
  send("office", Request.upload(uploads.cut(gate, 1, tags, offset, size)).line(), 5s)
}

pub fn retire(gate: GateId, number: u32 = 1) -> Text {
  send("office", Request.retire(gate, number).line(), 5s)
}

pub fn read_status() -> Status { parse_status(send("office", "STATUS")) }

pub fn status_of(gate: GateId) -> Row { read_status().row(gate) }

// ## The office's commands

pub fn list_text(tags: [Tag]) -> Text { tags.map(tag => "{tag_text(tag)}\n").join("") }

pub fn office_sends(gate: GateId, tags: [Tag]) {
  write_file("ewes.txt", list_text(tags))
  expect run_command("--port 8090 send {gate} ewes.txt").exit_code == 0
}

pub fn office_retires(gate: GateId) {
  ran = run_command("--port 8090 retire {gate}")
  expect ran.exit_code == 0 and ran.stdout == "gate {gate} is retired\n"
}

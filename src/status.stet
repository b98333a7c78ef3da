// The report that STATUS answers with.
import ./frames { GateId }
import ./radio { Time }
import ./state { State }

fn gate_line(state: State, id: GateId, now: Time) -> Text {
  presence = match state.gates.get(id) {
    none => "unheard"
    some(gate) => if gate.is_active(now) { "active" } else { "silent" }
  }

  tags = state.deliveries.get(id).map(delivery => "{delivery.held}/{delivery.total}") else "-"
  "{id} {presence} {tags}\n"
}

pub fn report(state: State, now: Time) -> Text {
  var text = "gate state tags\n"
  var ids = (state.gates.all().keys() + state.deliveries.all().keys()).sorted()
  ids.dedup()
  for id in ids { text.add(gate_line(state, id, now)) }

  text
}

// Helpers for the tests of this module's parts, which are in state/, and for those in runs/.

pub fn delivery_to(state: State, gate: GateId) -> Delivery {
  state.deliveries.get(gate) else panic("the gate has no list")
}

pub fn next_frame(edit state: State, now: Time, allowance: Allowance = 36_000) -> Frame? {
  frames.decode_frame((try state.book_next(allowance, now)).frame)
}

pub fn setting_wanted_by(state: State, gate: GateId, allowance: Allowance) -> Setting? {
  state.wanted_setting(gate, allowance)
}

// Gate 1 has finished this as list 50.
fn state_with_list(tags: [Tag]) -> State {
  var state = State {}
  state.set_list(1, tags, random_number: 50)
  state.hear(Report { gate: 1, list: 50, held: tags.size, sorts_by: 50 }, 0)
  state
}

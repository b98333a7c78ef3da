// The report that STATUS answers with.
import ./radio { Time }
import ./state { State }

pub fn report(state: State, now: Time) -> Text {
  var text = "gate state\n"
  for row in state.gates.all() {
    text.add("{row.key()} {if row.value().is_active(now) { "active" } else { "silent" }}\n")
  }

  text
}

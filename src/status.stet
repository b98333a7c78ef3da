// The report that STATUS answers with: the airtime that's been spent, and a line for each gate.
import unicode
import ./changes
import ./delivery { Delivery }
import ./forecast
import ./frames { GateId }
import ./ledger { Allowance }
import ./radio { Time, minute }
import ./state { Gate, State }
import ./shares

const headings: List<Text> = [
  "gate", "state", "speed", "size", "lost", "hour", "reserved", "tags", "changes", "airtime",
  "complete",
]

fn seconds(ms: Int) -> Text { "{ms / 1_000}.{(ms % 1_000).zero_pad(3)}s" }

fn forecast_text(wait: Int, date: Moment) -> Text {
  if wait > forecast.horizon { return "in over a year" }
  minutes = wait.ceil_div(minute)
  length = if wait < minute {
    "{wait.ceil_div(1_000)}s"
  } else {
    "{minutes / 60}h{(minutes % 60).zero_pad(2)}m"
  }

  at = "{Moment.from_seconds((date.ms() + wait).ceil_div(1_000))}"
  "in {length}, at {at.replace(".000Z", "Z")}"
}

fn link_cells(gate: Gate, allowance: Allowance, now: Time) -> List<Text> {
  best = gate.link.best(allowance)
  attempts = gate.link.attempts
  [
    if not gate.is_active(now) {
      "silent"
    } else if gate.is_answering() {
      "active"
    } else {
      "stalled"
    },
    best.speed.name,
    "{best.entries}",
    "{attempts.count(it => not it.was_acknowledged)}/{attempts.size}",
  ]
}

fn changes_cell(delivery: Delivery) -> Text {
  total = delivery.total_changes() else return "whole"
  "{changes.count_in(delivery.held)}/{total}"
}

fn list_cells(state: State, id: GateId, wait: Int?, date: Moment) -> List<Text> {
  // The last cell says "yes" only if that gate holds all of its list.
  claim if result.last() == "yes" { state.deliveries.row(id) is some(it) and it.is_complete() }

  delivery = state.deliveries.get(id) else return ["-", "-", "-", "-"]
  complete: Text = match wait {
    some(ms) => forecast_text(ms, date)
    none => if delivery.is_complete() { "yes" } else { "not until it calls" }
  }

  [
    "{delivery.tags_held()}/{delivery.total}",
    changes_cell(delivery),
    seconds(delivery.airtime),
    complete,
  ]
}

// `date` is only for showing when a list should be complete. With no gateway to send through, no
// list has a forecast.
pub fn report(
  state: State,
  allowance: Allowance,
  now: Time,
  date: Moment,
  has_gateway: Bool,
  busy_until: Time = 0,
) -> Text {
  terms = state.terms(allowance, now)
  budget = shares.budget(state.ledger, terms, now)
  spending = state.ledger.spending(now)
  waits = if has_gateway { state.forecast(allowance, now, busy_until) } else { Map<GateId, Int>() }

  var ids = (state.gates.all().keys() + state.deliveries.all().keys()).sorted()
  ids.dedup()
  rows = ids.map(id => {
    reserved = terms.active.find(id).map(rank => seconds(budget.reserved[rank])) else "-"
    var cells: List<Text> = ["{id}"]
    cells += state.gates.get(id).map(gate => link_cells(gate, allowance, now))
      else ["unheard", "-", "-", "-"]
    cells += [seconds(spending[id]), reserved]
    cells + list_cells(state, id, waits.get(id), date)
  })

  "spent {seconds(state.ledger.spent(now))} of {seconds(allowance)} in the last hour, "
    + "share {seconds(terms.share)}, spare {seconds(budget.spare)}\n"
    + unicode.format_table([headings] + rows, headings.map(_ => unicode.Align.left))
}

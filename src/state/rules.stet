// The rules that every save has to keep.
part of state

// A gate has a delivery exactly when it has a list, and they agree on its number, its length
// and its shortcut.
fn State.is_in_step(self, gate: GateId) -> Bool {
  @lists.read(gate, list => (list.number, Int(list.tags.size), list.shortcut()))
    == @deliveries.read(gate, delivery => (delivery.list, Int(delivery.total), delivery.shortcut))
}

pub proof fn a_new_state_is_in_step(gate: GateId) { claim State().is_in_step(gate) }

// These cover any change that's added later, as well as today's.
pub State is saved_state.Stored {
  fn rules(before: State, after: State, edit tx: saved_state.Tx) {
    tx.guard_rule("the radio's clock never goes back", after.now >= before.now)

    remembered = after.ledger.spent(after.now) >= before.ledger.spent(after.now)
    kept_remembered = tx.keeps_rule("airtime that still counts is never forgotten", remembered)
    proved require kept_remembered

    renumbered = after.lists.all_changes(
      before.lists,
      (_, old_list, new_list) => old_list == new_list or old_list?.number != new_list?.number,
    )
    kept_renumbered = tx.keeps_rule("a list's tags never change under the same number", renumbered)
    proved require kept_renumbered

    replaced = after.lists.all_changes(before.lists, (gate, _, new_list) => {
      new_list is not none
        or (not after.gates.has(gate) and after.times_retired(gate) > before.times_retired(gate))
    })

    kept_replaced =
      tx.keeps_rule("a list is only ever replaced, or retired with its gate", replaced)
    proved require kept_replaced

    in_step = after.lists.all_changes(before.lists, (gate, _, _) => after.is_in_step(gate))
      and after.deliveries.all_changes(
        before.deliveries,
        (gate, _, _) => after.is_in_step(gate) or not before.is_in_step(gate),
      )
    kept_in_step = tx.keeps_rule("a delivery stays in step with its gate's list", in_step)
    proved require kept_in_step
  }
}

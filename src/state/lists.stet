// Giving a gate a new list, and counting its changes.
part of state

spec fn TagList.has_just(self, tags: [Tag]) -> Bool {
  every tag: Tag { @tags.has(tag) == tags.has(tag) }
}

// Whether the tag is in the list that the changes are counted from.
spec fn TagList.base_has(self, tag: Tag) -> Bool {
  @changes is some(changes) and @tags.has(tag) != changes.tags.has(tag)
}

// An unfinished list goes as changes just when the gate last said that it sorts by the list that
// they're counted from, and there are fewer of them than tags.
spec fn State.has_right_kind(self, gate: GateId) -> Bool {
  list = @lists.row(gate) else return true
  delivery = @deliveries.row(gate) else return false
  is_shorter = list.changes is some(changes)
    and @gates.row(gate)?.sorts_by == changes.base
    and changes.tags.size < list.tags.size
  delivery.is_complete() or (delivery.kind is :changes) == is_shorter
}

// The changes for the next list, which differs from this one by `step`.
fn TagList.changes_after(self, step: [Tag], is_finished: Bool) -> Changes? {
  if is_finished { return Changes { base: @number, tags: step } }
  earlier = try @changes
  Changes { base: earlier.base, tags: differences(earlier.tags, step) }
}

// Changes are only sent if there are fewer of them than the list has tags.
fn TagList.shortcut(self) -> Shortcut? {
  changes = try @changes
  if changes.tags.size >= @tags.size { return none }
  Shortcut { base: changes.base, changes: changes.tags.size }
}

// Replaces a gate's list, unless it has the same tags. Lists aren't numbered in turn, since the
// gate may hold one that's newer than any here, if the data has been wiped or restored.
pub fn State.set_list(edit self, gate: GateId, tags: [Tag], random_number: u32) {
  require 0 < tags.size <= frames.max_list_size

  // A different list is saved under a different number, and its delivery starts from nothing.
  spec was = (old @lists).row(gate)
  claim if was is some(same) and same.has_just(tags) {
    identical(self, old self)
  } else {
    @lists.row(gate) is some(list)
      and list.tags == tags
      and was?.number != list.number
      and @deliveries.row(gate) is some(delivery)
      and delivery.list == list.number
      and delivery.total == tags.size
      and delivery.held == 0
      and not delivery.is_complete()
      and @has_right_kind(gate)
  }

  // Its changes lead from the list that it replaced if that was finished, and otherwise from the
  // same list as before.
  claim if @lists.row(gate) is some(list) and was != list {
    if was is some(last) and (old @deliveries).row(gate) is some(it) and it.is_complete() {
      list.changes?.base == last.number
        and every tag: Tag { list.base_has(tag) == last.tags.has(tag) }
    } else if was is some(last) {
      list.changes?.base == last.changes?.base
        and every tag: Tag { list.base_has(tag) == last.base_has(tag) }
    } else {
      list.changes is none
    }
  }

  // It can't be confirmed by a late report of that list, or of the one that the gate last named.
  claim if @lists.row(gate) is some(list) and was != list {
    list.changes?.base != list.number and @gates.row(gate)?.sorts_by != list.number
  }

  // No other gate's list or delivery changes, nor anything else.
  claim @lists.differs_only_at(old @lists, gate)
  claim @deliveries.differs_only_at(old @deliveries, gate)
  claim identical(self, State { ..old self, lists: @lists, deliveries: @deliveries })

  previous = @lists.get(gate)
  var changes: Changes? = none
  if previous is some(list) {
    step = differences(list.tags, tags)
    if step.is_empty() { return }
    changes = list.changes_after(step, @deliveries.get(gate)?.is_complete() == true)
  }

  sorts_by = @gates.get(gate)?.sorts_by
  in_use = [previous?.number, previous?.changes?.base, sorts_by]
  var number = random_number
  while in_use.has(number) { number = number +% 1 }

  next = TagList { number, tags, changes }
  @deliveries.put(gate, Delivery(number, tags.size, next.shortcut(), sorts_by))
  @lists.put(gate, next)
}

// Makes a finished upload its gate's list, unless it's a copy of an earlier upload.
pub fn State.take_upload(edit self, gate: GateId, upload: u32, tags: [Tag], random_number: u32) {
  require 0 < tags.size <= frames.max_list_size

  // Either it becomes the list, or its number has been used before and nothing changes.
  claim (@lists.row(gate) is some(list) and list.has_just(tags))
    or (identical(self, old self) and @histories.row(gate) is some(it) and it.has_upload(upload))
  claim @lists.differs_only_at(old @lists, gate)
  claim @deliveries.differs_only_at(old @deliveries, gate)
  claim identical(@gates, old @gates) and identical(@ledger, old @ledger)

  var history = @histories.get(gate) else History()
  if not history.add_upload(upload, tags) { return }
  @histories.put(gate, history)
  @set_list(gate, tags, random_number)
}

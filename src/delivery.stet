// How far a list has got, and whether it goes whole or as changes. Only what its gate reports can
// move it on.
import server/store
import ./frames { Kind, Report, EntryCount }
import ./radio { Airtime }

// A gate that sorts by list `base` can be sent this many changes in place of the whole list.
pub data Shortcut { base: u32, changes: Size }

pub type Delivery {
  pub readonly list: u32,  // The list's number on the air.
  pub readonly total: EntryCount,
  pub readonly held: EntryCount = 0,  // Entries, of whichever kind are being sent.
  pub readonly airtime: Size = 0,     // All that has been booked for it.
  pub readonly shortcut: Shortcut? = none,
  pub readonly kind: Kind = :whole,
}
  where 0 < total and held <= total and match shortcut {
    some(it) => it.changes < total and (kind is :whole or held <= it.changes + 1)
    none => kind is :whole
  }

pub Delivery is store.Row

fn kind_for(shortcut: Shortcut?, sorts_by: u32?) -> Kind {
  if shortcut is some(it) and sorts_by == it.base { :changes } else { :whole }
}

// `sorts_by` is what the gate last said.
pub fn Delivery.new(
  list: u32,
  total: EntryCount,
  shortcut: Shortcut? = none,
  sorts_by: u32? = none,
) -> Delivery {
  require total > (shortcut?.changes else 0)
  claim not result.is_complete()

  Delivery { list, total, shortcut, kind: kind_for(shortcut, sorts_by) }
}

// Returns none if the list goes whole.
pub fn Delivery.total_changes(self) -> EntryCount? {
  if @kind is :changes { @shortcut?.changes } else { none }
}

pub fn Delivery.entries(self) -> EntryCount { (@total_changes() else return @total) + 1 }

pub fn Delivery.entries_left(self) -> EntryCount { @entries() - @held }

pub fn Delivery.is_complete(self) -> Bool { @held == @entries() }

// A gate takes all of the changes at once, so until then it has nothing of the new list.
pub fn Delivery.tags_held(self) -> EntryCount {
  if @kind is :whole { @held } else if @is_complete() { @total } else { 0 }
}

pub fn Delivery.charge(edit self, airtime: Airtime) { @airtime += airtime }

// The gate's word is taken even if it's less than before, since a gate can lose its memory.
pub fn Delivery.hear(edit self, report: Report) {
  claim @is_complete()
    == (report.sorts_by == @list
      or (report.sorts_by is none and report.list == @list and report.held == @total))
  claim identical(self, Delivery { ..old self, held: @held, kind: @kind })

  // A list that stays complete goes on showing how it got there.
  claim if @is_complete() and (old self).is_complete() { identical(self, old self) }

  has_all = match report.sorts_by {
    some(number) => number == @list
    none => report.list == @list and report.held == @total
  }

  if has_all and @is_complete() { return }
  kind = if has_all and @shortcut is not none {
    report.kind
  } else {
    kind_for(@shortcut, report.sorts_by)
  }

  self = Delivery { ..self, kind, held: 0 }
  if has_all {
    @held = @entries()
  } else if report.list == @list and report.kind == kind and report.held < @entries() {
    @held = report.held
  }
}

// What the server saves. Nothing here waits, so it can be tested without a disk or a network.
// This file has the saved types, and each part has one job that's done with them.
part state/rules, state/calls, state/lists, state/retiring
part state/terms, state/booking, state/settling, state/forecasts

import server/saved_state
import server/store
import ./changes { Changes }
import ./delivery { Delivery, Shortcut }
import ./forecast { Need }
import ./frames { Frame, GateId, Kind, Report, EntryCount }
import ./history { History }
import ./ledger { Allowance, Booking, Ledger }
import ./link { Attempt, Link, Plan, Setting }
import ./radio { Time }
import ./reserves { reserved_for }
import ./schedule { Candidate }
import ./shares { KeptShare, Terms }
import ./tags { Tag, differences }

pub data Gate {
  heard_at: Time,
  active_since: Time,
  misses: Size = 0,
  link: Link = Link(),
  served_at: Time = 0,    // When it was last sent a frame, which the ledger forgets after an hour.
  sorts_by: u32? = none,  // The list that its last report named, if that was the longer form.
  assured: Size = 0,      // What it had spent or had reserved when another was last retired.
}

// A list's tags are kept apart from its Delivery, which is saved again at each acknowledgment.
//
// Its changes are kept even if there are too many to send. They stand for the gate's finished list,
// which the next changes are counted from if this one is never finished.
data TagList { number: u32, tags: List<Tag>, changes: Changes? = none }

pub type State {
  pub readonly now: Time = 0,  // The radio's clock resumes from here after a restart.
  pub readonly ledger: Ledger = Ledger(),
  pub readonly gates: store.Table<GateId, Gate> = store.Table(),
  pub readonly deliveries: store.Table<GateId, Delivery> = store.Table(),
  lists: store.Table<GateId, TagList> = store.Table(),
  histories: store.Table<GateId, History> = store.Table(),
}

pub State is store.Tables

pub const database = saved_state.Database<State>.new()

pub fn State.new() -> State { State {} }

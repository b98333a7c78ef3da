// Choosing the next frame, and booking its airtime.
part of state

// A frame whose airtime has been booked. It's acknowledged once the gate holds `end` entries of
// this kind for `list`, or sorts by that list.
pub data Transmission {
  gate: GateId,
  times_retired: Size,  // How often that gate's number had been retired.
  list: u32,
  kind: Kind,
  end: EntryCount,
  plan: Plan,
  setting: Setting,  // The plan's, cut down to what's left to send or to what can be afforded.
  frame: List<u8>,
  booked_at: Time,
}

pub fn Transmission.is_acknowledged_by(self, report: Report) -> Bool {
  holds_it = report.list == @list and report.kind == @kind and report.held >= @end
  report.gate == @gate and (holds_it or report.sorts_by == @list)
}

// The gate lacks some of its list, and hasn't left five fragments in a row unanswered.
spec fn State.is_waiting(self, id: GateId) -> Bool {
  @deliveries.row(id) is some(delivery)
    and not delivery.is_complete()
    and @gates.row(id) is some(gate)
    and gate.misses < 5
}

fn State.wanted_setting(self, id: GateId, allowance: Allowance) -> Setting? {
  claim (result is not none) == @is_waiting(id)

  gate = try @gates.get(id)
  left = (try @deliveries.get(id)).entries_left()
  if left == 0 or not gate.is_answering() { return none }
  setting = gate.link.plan(allowance).setting
  Setting { ..setting, entries: min(setting.entries, left) }
}

fn State.candidates(self, terms: Terms) -> List<Candidate> {
  claim every it in result {
    it.rank < terms.active.size
      and @wanted_setting(terms.active[it.rank], terms.allowance) == it.setting
  }

  claim every rank, id in terms.active {
    if @is_waiting(id) {
      any it in result { it.rank == rank }
    }
  }

  var candidates = List<Candidate>()
  for rank, id in terms.active {
    if @gates.get(id) is some(gate) and @wanted_setting(id, terms.allowance) is some(setting) {
      candidates.push(Candidate { rank, setting, served_at: gate.served_at })
    }
  }

  candidates
}

fn TagList.cut(self, gate: GateId, kind: Kind, offset: EntryCount, size: Size) -> Frame {
  fragment = match kind {
    :whole => frames.cut(gate, @number, @tags, offset, size)
    :changes => {
      changes = @changes else panic("a list with a shortcut has changes")
      frames.cut(gate, @number, changes.entries(), offset, size)
    }
  }

  Frame { kind, fragment }
}

spec fn State.progress(self, gate: GateId) -> (u32, Kind, EntryCount, EntryCount, Shortcut?)? {
  delivery = @deliveries.row(gate) else return none
  (delivery.list, delivery.kind, delivery.held, delivery.total, delivery.shortcut)
}

// The frame is for this gate, and has at least one entry of its saved list or changes, from where
// it has got to.
spec fn State.is_next_for(self, gate: GateId, frame: Frame) -> Bool {
  list = @lists.row(gate) else return false
  delivery = @deliveries.row(gate) else return false
  Frame { kind, fragment } = frame
  fragment.gate == gate
    and fragment.list == list.number
    and kind == delivery.kind
    and delivery.held == fragment.offset < fragment.end()
    and match kind {
      :whole => fragment.is_part_of(list.tags)
      :changes =>
        list.changes is some(changes) and fragment.is_part_of([Int(changes.base)] + changes.tags)
    }
}

// Returns the next frame to send, if any gate is waiting and can afford one.
pub fn State.book_next(edit self, allowance: Allowance, now: Time) -> Transmission? {
  // The whole frame is paid for out of the allowance, with its header, even if it's a retry.
  claim if result is some(sent) {
    sent.frame.size <= radio.max_frame_size
      and (old @ledger).spent(now) + radio.airtime(sent.setting.speed, sent.frame.size)
        <= @ledger.spent(now)
      and @ledger.spent(now) <= allowance
  }

  // It's one booking, in that gate's name, of the kind that `ledger.no_hour_is_over` is about.
  claim if result is some(sent) {
    booking = Booking { gate: sent.gate, start: now, airtime: sent.setting.airtime() }
    sent.booked_at == now == @now and (old @ledger).with_booking(booking, allowance) == @ledger
  }

  claim if result is none { identical(self, old self) }
  claim if result is some(sent) {
    (old self).is_active(sent.gate, now) and (old self).is_waiting(sent.gate)
  }

  // The frame's bytes read back as that gate's next entries, and it's those that have to be
  // acknowledged.
  claim if result is some(sent) and (old self).is_in_step(sent.gate) {
    frames.decode_frame(sent.frame) is some(frame)
      and (old self).is_next_for(sent.gate, frame)
      and sent.list == frame.fragment.list
      and sent.kind == frame.kind
      and sent.end == frame.fragment.end()
  }

  // Sending a frame doesn't move any delivery on, or change any list or gate.
  claim identical(@lists, old @lists) and identical(@gates, old @gates)
  claim every gate: GateId { @progress(gate) == (old self).progress(gate) }

  // Every other gate keeps its reserve.
  claim if result is some(sent) {
    every other: GateId {
      other == sent.gate
        or reserved_for(self, other, allowance, now)
          >= reserved_for(old self, other, allowance, now)
    }
  }

  // What's kept for the silent gates isn't lent out.
  claim shares.kept(@ledger, (old self).terms(allowance, now), now)
    >= shares.kept(old @ledger, (old self).terms(allowance, now), now)

  // Once the radio is free, a frame is booked if an active gate is waiting, and either its reserve
  // covers its next fragment or nothing has been spent in the last hour.
  claim every id: GateId {
    if now >= old @ledger.idle_from
        and (old self).is_active(id, now)
        and (old self).wanted_setting(id, allowance) is some(wanted)
        and (wanted.airtime() <= reserved_for(old self, id, allowance, now)
          or (old @ledger).spent(now) == 0) {
      result is not none
    }
  }

  terms = @terms(allowance, now)
  proof shares.the_rest_is_spare(@ledger, terms, now)
  proof reserves.terms_agree(self, terms, now)
  candidates = @candidates(terms)
  Candidate { rank, setting, .. } = try schedule.book_turn(edit @ledger, terms, candidates, now)
  @now = now
  gate = terms.active[rank]
  var delivery = @deliveries.get(gate) else panic("a candidate has a delivery")
  delivery.charge(setting.airtime())
  @deliveries.put(gate, delivery)
  proof reserves.terms_agree(self, terms, now)
  frame = @lists.read(gate, list => list.cut(gate, delivery.kind, delivery.held, setting.entries))
    else panic("a delivery has a list")
  proof frames.a_frame_reads_back(frame)
  Transmission {
    gate,
    times_retired: @times_retired(gate),
    list: frame.fragment.list,
    kind: frame.kind,
    end: frame.fragment.end(),
    plan: @gates.read(gate, it => it.link.plan(allowance)) else panic("a candidate has called"),
    setting,
    frame: frame.encode(),
    booked_at: now,
  }
}

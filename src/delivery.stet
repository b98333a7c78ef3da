// How far a list has got. Only what its gate reports can move it on.
import server/store
import ./frames { Report, TagCount }
import ./radio { Airtime }

pub type Delivery {
  pub readonly list: u32,  // The list's number on the air.
  pub readonly total: TagCount,
  pub readonly held: TagCount = 0,
  pub readonly airtime: Size = 0,  // All that has been booked for it.
} where 0 < total and held <= total

pub Delivery is store.Row

pub fn Delivery.new(list: u32, total: TagCount) -> Delivery {
  require total > 0
  claim not result.is_complete()

  Delivery { list, total }
}

pub fn Delivery.is_complete(self) -> Bool { @held == @total }

pub fn Delivery.tags_left(self) -> TagCount { @total - @held }

pub fn Delivery.charge(edit self, airtime: Airtime) { @airtime += airtime }

// The gate's word is taken even if it's less than before, since a gate can lose its memory.
pub fn Delivery.hear(edit self, report: Report) {
  claim @is_complete() == (report.list == @list and report.held == @total)
  claim @list == old @list and @total == old @total

  @held = if report.list == @list and report.held <= @total { report.held } else { 0 }
}

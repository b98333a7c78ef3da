// Reads the status report back, so that a test can name the column that it means.
import time as dates
import ../frames { GateId }

// Each field is the cell under the heading of the same name.
pub data Row {
  gate: GateId,
  state: Text,
  speed: Text,
  size: Text,
  lost: Text,
  hour: Text,
  reserved: Text,
  tags: Text,
  changes: Text,
  airtime: Text,
  complete: Text,
}

// `summary` is the whole first line, and the three after it are its figures.
pub data Status { summary: Text, spent: Text, share: Text, spare: Text, rows: List<Row> }

fn parse_row(line: Str) -> Row? {
  cells = line.words().list()
  [id, state, speed, size, lost, hour, reserved, tags, changes, airtime, ..] =
    cells else return none
  gate = try GateId.of(try id.to_int())
  complete = cells[10..].join(" ")
  Row { gate, state, speed, size, lost, hour, reserved, tags, changes, airtime, complete }
}

pub fn parse_status(report: Str) -> Status {
  lines = report.lines()
  ["spent", spent, "of", _, _, _, _, _, "share", share, "spare", spare] =
    lines[0].words().list()[..] else panic("that isn't the status")
  rows = lines[2..].map(line => parse_row(line) else panic("that isn't a gate's row"))
  Status { summary: lines[0], spent, share: share.trim_suffix(","), spare, rows }
}

// The gates that have rows.
pub fn Status.gates(self) -> List<GateId> { @rows.map(row => row.gate) }

pub fn Status.row(self, gate: GateId) -> Row {
  @rows.first_where(row => row.gate == gate) else panic("the gate has no row")
}

pub fn Row.has_forecast(self) -> Bool { @complete.starts_with("in ") }

// The date in the `complete` column.
pub fn Row.forecast(self) -> Moment {
  date = @complete.cut_text(", at ").1 else panic("the gate has no forecast")
  dates.parse(date) else panic("that isn't a date")
}

// Reads a cell such as "3.005s".
pub fn seconds_in(cell: Str) -> F64 {
  cell.trim_suffix("s").to_float() else panic("that isn't an airtime")
}

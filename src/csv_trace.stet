// Reads a trace from CSV, which has a header, a column named "cycle" and a column for each signal.
import csv
import ./waveform { Cycle, Handshake, Reset, Sample, Side, Unreadable, Waveform }

// A cell takes about 45 bytes however short it is, so a row of commas could fill the memory.
const max_columns = 100_000

pub fn parse(
  text: Str,
  request: Side,
  acknowledge: Side,
  reset: Reset?,
  handshake: Handshake,
) -> Waveform {
  read_rows(text, request, acknowledge, reset, handshake) catch csv.ParseError(e) {
    fail Unreadable { line: e.line, problem: e.kind.message().text() }
  }
}

fn read_rows(
  text: Str,
  request: Side,
  acknowledge: Side,
  reset: Reset?,
  handshake: Handshake,
) -> Waveform {
  // A `named_reader` would refuse a header that repeats the name of a column that's ignored.
  var reader = csv.reader(text, ',')
  reader.max_cells = max_columns
  if not reader.next() { fail unreadable(reader, "the file has no header") }
  column_count = reader.row.size
  cycle_column = find_column(reader, "cycle")
  request_columns = find_columns(reader, request)
  acknowledge_columns = find_columns(reader, acknowledge)
  reset_column = reset.map(named => find_column(reader, named.signal))
  if request_columns.has(cycle_column)
      or acknowledge_columns.has(cycle_column)
      or reset_column == cycle_column {
    fail unreadable(reader, "in CSV, a signal can't be named cycle")
  }

  var trace = Waveform.new(handshake)
  while reader.next() {
    if reader.row.size != column_count {
      fail unreadable(reader, "a row has a different number of cells than the header")
    }

    sample = Sample {
      cycle: parse_cycle(reader.row[cycle_column])
        else fail unreadable(reader, "the cycle must be a whole number, from 0 to 2^63 - 1"),
      request: is_active_in(reader, request_columns, request),
      acknowledge: is_active_in(reader, acknowledge_columns, acknowledge),
      is_in_reset: reset is some(named)
        and reset_column is some(column)
        and named.is_active(level_in(reader, column, named.signal)),
    }

    trace.record(sample) catch refusal { fail unreadable(reader, refusal.problem) }
  }

  trace
}

// The reader is at the header.
fn find_column(reader: csv.Reader, name: Str) -> Size {
  if reader.row.count(cell => cell.trim() == name) > 1 {
    fail unreadable(reader, "several columns are named {name}")
  }

  reader.row.find_where(cell => cell.trim() == name)
    else fail unreadable(reader, "no column is named {name}")
}

data SideColumns { signal: Size, ready: Size? }

fn SideColumns.has(self, column: Size) -> Bool { @signal == column or @ready == column }

fn find_columns(reader: csv.Reader, side: Side) -> SideColumns {
  SideColumns {
    signal: find_column(reader, side.signal),
    ready: side.ready.map(name => find_column(reader, name)),
  }
}

// The ready's cell is read even if the signal is inactive, so that a bad one is always refused.
fn is_active_in(reader: csv.Reader, columns: SideColumns, side: Side) -> Bool {
  is_high = level_in(reader, columns.signal, side.signal)
  is_stalled = side.ready is some(name)
    and columns.ready is some(column)
    and not level_in(reader, column, name)
  side.is_active(is_high) and not is_stalled
}

fn parse_cycle(cell: Str) -> Cycle? { Cycle.of(try cell.trim().to_int()) }

inline fn level_in(reader: csv.Reader, column: Size, name: Str) -> Bool {
  match reader.row[column].trim() {
    "0" => false
    "1" => true
    else => fail unreadable(reader, "{name} must be 0 or 1")
  }
}

fn unreadable(reader: csv.Reader, take problem: Text) -> Unreadable {
  Unreadable { line: reader.line, problem }
}

// Reads a trace from CSV, which has a header, a column named "cycle" and a column for each signal.
import csv
import ./signals { Level, Signal, States }
import ./waveform { Cycle, Handshake, Unreadable, Waveform }

// A cell takes about 45 bytes however short it is, so a row of commas could fill the memory.
const max_columns = 100_000

pub fn parse(text: Str, signals: [Signal], handshake: Handshake) -> Waveform {
  read_rows(text, signals, handshake) catch csv.ParseError(e) {
    fail Unreadable { line: e.line, problem: e.kind.message().text() }
  }
}

data Column { signal: Signal, index: Size }

fn read_rows(text: Str, signals: [Signal], handshake: Handshake) -> Waveform {
  // A `named_reader` would refuse a header that repeats the name of a column that's ignored.
  var reader = csv.reader(text, ',')
  reader.max_cells = max_columns
  if not reader.next() { fail unreadable(reader, "the file has no header") }
  column_count = reader.row.size
  cycle_column = find_column(reader, "cycle")
  columns = signals
    .filter(signal => signal.purpose is not :clock)  // The cycles stand in for it.
    .map(signal => Column { signal, index: find_column(reader, signal.name) })
  if columns.any(column => column.index == cycle_column) {
    fail unreadable(reader, "in CSV, a signal can't be named cycle")
  }

  var trace = Waveform.new(handshake), states = States.unknown(signals)
  while reader.next() {
    if reader.row.size != column_count {
      fail unreadable(reader, "a row has a different number of cells than the header")
    }

    cycle = parse_cycle(reader.row[cycle_column])
      else fail unreadable(reader, "the cycle must be a whole number, from 0 to 2^63 - 1")
    for column in columns { states.set(column.signal, level_in(reader, column)) }
    trace.record(states.sample(cycle)) catch refusal { fail unreadable(reader, refusal.problem) }
  }

  trace
}

// The reader is at the header.
fn find_column(reader: csv.Reader, name: Str) -> Size {
  if reader.row.count(cell => cell.trim() == name) > 1 {
    fail unreadable(reader, "several columns are named {name}")
  }

  reader.row.find_where(cell => cell.trim() == name)
    else fail unreadable(reader, "no column is named {name}")
}

fn parse_cycle(cell: Str) -> Cycle? { Cycle.of(try cell.trim().to_int()) }

inline fn level_in(reader: csv.Reader, column: Column) -> Level {
  // Nearly every cell is a single digit, and trimming millions of those takes time.
  cell: Str = reader.row[column.index]
  digit = if cell.size == 1 { cell } else { cell.trim() }
  match digit {
    "0" => :low
    "1" => :high
    else => fail unreadable(reader, "{column.signal.name} must be 0 or 1")
  }
}

fn unreadable(reader: csv.Reader, take problem: Text) -> Unreadable {
  Unreadable { line: reader.line, problem }
}

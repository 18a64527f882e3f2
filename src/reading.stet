// Reads an uploaded file as a waveform, with the reader for its format.
import ./csv_trace
import ./descriptions { Description }
import ./vcd_trace
import ./waveform { Unreadable, Waveform }

// A report has all of an interface's verdicts in memory at once, so each has to be small.
pub const max_problem_bytes = 200

pub fn parse(content: [u8], interface: Description) -> Waveform fails Unreadable {
  claim if fails Unreadable(why) { why.problem.size <= max_problem_bytes }
  claim if content.has(0) { fails }

  {
    // A crash can leave a block of NULs, which may begin and end in what a reader passes over.
    if content.find(0) is some(nul_at) { fail first_problem(content, nul_at, interface) }
    parse_either_format(content, interface)
  } catch why {
    fail Unreadable { line: why.line, problem: shortened(why.problem) }
  }
}

// What's wrong with a file that has a NUL. It's only read to look for a problem on an earlier line.
fn first_problem(content: [u8], nul_at: Size, interface: Description) -> Unreadable {
  line = 1 + content[..nul_at].count(byte => byte == '\n')
  _ = parse_either_format(content, interface) catch why {
    if why.line < line { return why }
  }

  Unreadable { line, problem: "the line has a NUL byte" }
}

fn parse_either_format(content: [u8], interface: Description) -> Waveform fails Unreadable {
  (signals, handshake) = (interface.signals(), interface.handshake)
  if vcd_trace.is_vcd(content) { return vcd_trace.parse(content, signals, handshake) }

  // Bytes that aren't UTF-8 are let through, since they do no harm in a column that's ignored.
  csv_trace.parse(content.utf8_lossy(), signals, handshake)
}

// A problem is only long if it quotes a long name, which may be at either end.
fn shortened(problem: Str) -> Text {
  claim result.size <= max_problem_bytes

  if problem.size <= max_problem_bytes { return problem }
  half = (max_problem_bytes - "…".size) / 2
  problem.first_bytes(half) + "…" + problem.last_bytes(half)
}

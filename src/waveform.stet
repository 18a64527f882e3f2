// A trace as the cycles in which its request and acknowledge signals rise, and its resets begin.
// Each file format is read into one of these.

pub type Cycle = Int where it >= 0

// An interface's reset signal.
pub data Reset { signal: Text, is_active_low: Bool }

pub fn Reset.is_active(self, is_high: Bool) -> Bool { is_high != @is_active_low }

// An interface's request or its acknowledge.
pub data Side { signal: Text, is_active_low: Bool = false }

pub fn Side.is_active(self, is_high: Bool) -> Bool { is_high != @is_active_low }

// Whether each of the two signals is active in one cycle, and whether that cycle is in reset.
pub data Sample { cycle: Cycle, request: Bool, acknowledge: Bool, is_in_reset: Bool }

// Which of the two signals rose in one cycle, and whether a reset began there.
pub data Edges { cycle: Cycle, request: Bool, acknowledge: Bool, reset: Bool = false }

pub type Waveform { pub readonly edges: List<Edges> = [], pub readonly latest: Sample? = none }
  // The edges are in order of time, and no cycle is listed twice.
  claim every i in 0..@edges.size {
    every j in 0..i { @edges[j].cycle < @edges[i].cycle }
  }
  claim every edges in @edges { @latest is some(sample) and edges.cycle <= sample.cycle }
  claim every edges in @edges { not (edges.reset and (edges.request or edges.acknowledge)) }

pub fn Waveform.new() -> Waveform { Waveform {} }

// Adds the next sample. Levels hold between samples, and count as inactive in reset and before the
// first. Returns false if the sample isn't later than the one before.
pub fn Waveform.record(edit self, sample: Sample) -> Bool {
  spec before = (old @latest)
  spec request_rose = not sample.is_in_reset
    and sample.request
    and not (before is some(last) and last.request and not last.is_in_reset)
  spec acknowledge_rose = not sample.is_in_reset
    and sample.acknowledge
    and not (before is some(last) and last.acknowledge and not last.is_in_reset)
  spec reset_began = sample.is_in_reset and not (before is some(last) and last.is_in_reset)

  claim result == not (before is some(last) and sample.cycle <= last.cycle)
  claim @latest == if result { some(sample) } else { before }
  claim @edges
    == if result and (request_rose or acknowledge_rose or reset_began) {
      old @edges + [
        Edges {
          cycle: sample.cycle,
          request: request_rose,
          acknowledge: acknowledge_rose,
          reset: reset_began,
        },
      ]
    } else {
      old @edges
    }

  var edges = Edges {
    cycle: sample.cycle,
    request: sample.request and not sample.is_in_reset,
    acknowledge: sample.acknowledge and not sample.is_in_reset,
    reset: sample.is_in_reset,
  }

  if @latest is some(previous) {
    if sample.cycle <= previous.cycle { return false }
    if previous.is_in_reset {
      edges.reset = false
    } else {
      if previous.request { edges.request = false }
      if previous.acknowledge { edges.acknowledge = false }
    }
  }

  if edges.request or edges.acknowledge or edges.reset { @edges.push(edges) }
  @latest = sample
  true
}

// Why a file couldn't be read as a trace. Lines are counted from 1.
pub data Unreadable { line: Size, problem: Text }

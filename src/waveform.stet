// A trace as the cycles in which its request and acknowledge signals rise. Each file format is read
// into one of these.

pub type Cycle = Int where it >= 0

// The two signals' levels in one cycle, where true is high.
pub data Sample { cycle: Cycle, request: Bool, acknowledge: Bool }

// Which of the two signals rose in one cycle.
pub data Edges { cycle: Cycle, request: Bool, acknowledge: Bool }

pub type Waveform { pub readonly edges: List<Edges> = [], pub readonly latest: Sample? = none }
  // The edges are in order of time, and no cycle is listed twice.
  claim every i in 0..@edges.size {
    every j in 0..i { @edges[j].cycle < @edges[i].cycle }
  }
  claim every edges in @edges { @latest is some(sample) and edges.cycle <= sample.cycle }

pub fn Waveform.new() -> Waveform { Waveform {} }

// Adds the next sample. Levels hold between samples, and are low before the first. Returns false if
// the sample isn't later than the one before.
pub fn Waveform.record(edit self, sample: Sample) -> Bool {
  spec before = (old @latest)
  spec request_rose = sample.request and not (before is some(last) and last.request)
  spec acknowledge_rose = sample.acknowledge and not (before is some(last) and last.acknowledge)

  claim result == not (before is some(last) and sample.cycle <= last.cycle)
  claim @latest == if result { some(sample) } else { before }
  claim @edges
    == if result and (request_rose or acknowledge_rose) {
      old @edges
        + [Edges { cycle: sample.cycle, request: request_rose, acknowledge: acknowledge_rose }]
    } else {
      old @edges
    }

  var edges = Edges {
    cycle: sample.cycle,
    request: sample.request,
    acknowledge: sample.acknowledge,
  }

  if @latest is some(previous) {
    if sample.cycle <= previous.cycle { return false }
    if previous.request { edges.request = false }
    if previous.acknowledge { edges.acknowledge = false }
  }

  if edges.request or edges.acknowledge { @edges.push(edges) }
  @latest = sample
  true
}

// Why a file couldn't be read as a trace. Lines are counted from 1.
pub data Unreadable { line: Size, problem: Text }

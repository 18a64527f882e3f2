// A trace as the cycles in which it has a request or an acknowledge, and its resets begin. Each
// file format is read into one of these.
import json { Json }
import sql { Row }

pub type Cycle = Int where it >= 0

// What counts as a request and an acknowledge, as `edges_at` says.
pub type Handshake = rising | pipelined | two_phase | valid_ready
pub Handshake is Json
pub Handshake is Row

// Whether each of the two signals is active in one cycle, and whether that cycle is in reset.
pub data Sample {
  cycle: Cycle,
  request: Bool,
  acknowledge: Bool,
  is_in_reset: Bool,
  // In a dump, either signal may be unknown at first, and counts as inactive.
  is_known: Bool = true,
}

// Whether one cycle has a request or an acknowledge, and whether a reset began there.
pub data Edges {
  cycle: Cycle,
  request: Bool,
  acknowledge: Bool,
  reset: Bool = false,
  withdrawal: Bool = false,  // A valid/ready request went inactive while it was waiting.
}

fn Edges.has_any(self) -> Bool { @request or @acknowledge or @reset or @withdrawal }

// What happens in a sample's cycle. `before` is the cycle before, and is none as a trace begins.
fn edges_at(handshake: Handshake, before: Sample?, now: Sample) -> Edges {
  // Both signals count as inactive in reset, and before a trace begins.
  spec request = now.request and not now.is_in_reset
  spec acknowledge = now.acknowledge and not now.is_in_reset
  spec had_request = before is some(last) and last.request and not last.is_in_reset
  spec had_acknowledge = before is some(last) and last.acknowledge and not last.is_in_reset
  spec was_running = before is some(last) and last.is_known and not last.is_in_reset

  claim result.cycle == now.cycle
  claim result.reset == (now.is_in_reset and not (before is some(last) and last.is_in_reset))
  claim if handshake is :rising {
    result.request == (request and not had_request)
      and result.acknowledge == (acknowledge and not had_acknowledge)
  }

  claim if handshake is :pipelined {
    result.request == request and result.acknowledge == acknowledge
  }

  claim if handshake is :two_phase {
    if now.is_in_reset or (request and acknowledge and not was_running) {
      not result.request and not result.acknowledge
    } else {
      result.request == (request != had_request)
        and result.acknowledge == (acknowledge != had_acknowledge)
    }
  }

  claim if handshake is :valid_ready {
    result.request == (request and not (had_request and not had_acknowledge))
      and result.acknowledge == (request and acknowledge)
  }

  claim result.withdrawal
    == (handshake is :valid_ready
      and had_request
      and not had_acknowledge
      and not now.request
      and not now.is_in_reset)

  var edges = Edges { cycle: now.cycle, request: false, acknowledge: false }
  if now.is_in_reset {
    edges.reset = not (before is some(last) and last.is_in_reset)
    return edges
  }

  (was_request, was_acknowledge) = if before is some(last) and not last.is_in_reset {
    (last.request, last.acknowledge)
  } else {
    (false, false)
  }

  match handshake {
    :rising => {
      edges.request = now.request and not was_request
      edges.acknowledge = now.acknowledge and not was_acknowledge
    }
    :pipelined => {
      edges.request = now.request
      edges.acknowledge = now.acknowledge
    }
    :two_phase => {
      // The bus is idle whenever its signals agree, so it may start with both of them active.
      is_first = not (before is some(last) and last.is_known and not last.is_in_reset)
      if is_first and now.request and now.acknowledge { return edges }
      edges.request = now.request != was_request
      edges.acknowledge = now.acknowledge != was_acknowledge
    }
    :valid_ready => {
      is_waiting = was_request and not was_acknowledge
      edges.request = now.request and not is_waiting
      edges.acknowledge = now.request and now.acknowledge
      edges.withdrawal = is_waiting and not now.request
    }
  }

  edges
}

// A trace may have this many requests, and as many acknowledges. A file's size doesn't limit them,
// since one row of CSV can stand for any number of cycles.
const max_count = 3_000_000

// Why a sample can't be recorded.
pub table Refusal | problem: Str {
  out_of_order    | "the cycles must increase"
  too_many        | "too many requests or acknowledges"
}

pub type Waveform {
  pub readonly handshake: Handshake,
  pub readonly edges: List<Edges> = [],
  pub readonly latest: Sample? = none,
  request_count: Size = 0,
  acknowledge_count: Size = 0,
}
  // The edges are in order of time, and no cycle is listed twice.
  claim every i in 0..@edges.size {
    every j in 0..i { @edges[j].cycle < @edges[i].cycle }
  }
  claim every edges in @edges { @latest is some(sample) and edges.cycle <= sample.cycle }
  claim every edges in @edges { not (edges.reset and (edges.request or edges.acknowledge)) }
  claim @request_count == @edges.count(edges => edges.request) <= max_count
  claim @acknowledge_count == @edges.count(edges => edges.acknowledge) <= max_count

pub fn Waveform.new(handshake: Handshake) -> Waveform { Waveform { handshake } }

// Adds the next sample, after any cycles that it skips, across which levels hold.
pub inline fn Waveform.record(edit self, sample: Sample) {
  spec is_later = not (old @latest is some(last) and sample.cycle <= last.cycle)
  spec all = old @edges + edges_through(old @handshake, old @latest, sample)
  spec fits = all.count(edges => edges.request) <= 3_000_000
    and all.count(edges => edges.acknowledge) <= 3_000_000

  claim if not is_later {
    fails Refusal.out_of_order
  } else if not fits {
    fails Refusal.too_many
  } else {
    succeeds
  }

  claim if succeeds { @edges == all and @latest == some(sample) } else { self == old self }
  claim @handshake == old @handshake
  claim never panics

  // The same happens in each skipped cycle, so they're counted before any is listed.
  var held = Edges { cycle: sample.cycle, request: false, acknowledge: false }, skipped: Cycle = 0
  if @latest is some(previous) {
    if sample.cycle <= previous.cycle { fail Refusal.out_of_order }
    if sample.cycle - previous.cycle > 1 { held = edges_at(@handshake, previous, previous) }
    if held.has_any() { skipped = sample.cycle - previous.cycle - 1 }
    proof skipped_cycles_are_alike(@handshake, previous, sample)
  }

  edges = edges_at(@handshake, @latest, sample)
  requests = (if held.request { skipped } else { 0 }) + (if edges.request { 1 } else { 0 })
  acknowledges =
    (if held.acknowledge { skipped } else { 0 }) + (if edges.acknowledge { 1 } else { 0 })
  if requests > max_count - @request_count or acknowledges > max_count - @acknowledge_count {
    fail Refusal.too_many
  }

  for cycle in sample.cycle - skipped..sample.cycle {
    invariant @edges == old @edges + copies(held, sample.cycle - skipped, cycle)

    @edges.push(Edges { ..held, cycle })
  }

  if edges.has_any() { @edges.push(edges) }
  @request_count += requests
  @acknowledge_count += acknowledges
  @latest = sample
}

// Why a file couldn't be read as a trace. Lines are counted from 1.
pub data Unreadable { line: Size, problem: Text }

// ## The rules, for claims

// What a sample adds to a trace, worked out as if each skipped cycle had a sample of its own.
spec fn edges_through(handshake: Handshake, latest: Sample?, sample: Sample) -> [Edges] {
  decreases sample.cycle

  if latest is some(last) and last.cycle + 1 < sample.cycle {
    repeated = Sample { ..last, cycle: sample.cycle - 1 }
    edges_through(handshake, latest, repeated) + listed(edges_at(handshake, repeated, sample))
  } else {
    listed(edges_at(handshake, latest, sample))
  }
}

spec fn listed(edges: Edges) -> [Edges] {
  if edges.request or edges.acknowledge or edges.reset or edges.withdrawal { [edges] } else { [] }
}

// A sample that repeats the levels before it can be left out, so long as another follows it.
pub proof fn repeats_can_be_skipped(
  handshake: Handshake,
  last: Sample,
  cycle: Cycle,
  next: Sample,
) {
  require last.cycle < cycle < next.cycle
  decreases next.cycle

  spec repeated = Sample { ..last, cycle }

  claim edges_through(handshake, last, repeated) + edges_through(handshake, repeated, next)
    == edges_through(handshake, last, next)

  if cycle + 1 < next.cycle {
    repeats_can_be_skipped(handshake, last, cycle, Sample { ..last, cycle: next.cycle - 1 })
  }
}

proof fn skipped_cycles_are_alike(handshake: Handshake, last: Sample, sample: Sample) {
  require last.cycle < sample.cycle
  decreases sample.cycle

  claim edges_through(handshake, last, sample)
    == copies(edges_at(handshake, last, last), last.cycle + 1, sample.cycle)
      + listed(edges_at(handshake, last, sample))

  if last.cycle + 1 < sample.cycle {
    skipped_cycles_are_alike(handshake, last, Sample { ..last, cycle: sample.cycle - 1 })
  }
}

// The same edges in each cycle of `from..to`.
spec fn copies(edges: Edges, from: Cycle, to: Cycle) -> [Edges] {
  claim result.count(one => one.request) == if edges.request { max(to - from, 0) } else { 0 }
  claim result.count(one => one.acknowledge)
    == if edges.acknowledge { max(to - from, 0) } else { 0 }
  claim if not edges.has_any() { result.is_empty() }

  if to <= from { return [] }
  copies(edges, from, to - 1) + listed(Edges { ..edges, cycle: to - 1 })
}

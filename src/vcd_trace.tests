import ./descriptions { Description, usual, with_names, with_reset }
import ./diagrams { drawn }
import ./pairing
import ./pairing_model { model }
import ./waveform { Cycle, Sample, Unreadable }

fn parse_rising(text: Str, interface: Description) -> Waveform {
  parse(text, interface.signals(), :rising)
}

// The changes begin on line 2.
fn parse_changes(
  changes: Str,
  interface: Description = usual,
  handshake: Handshake = :rising,
) -> Waveform {
  header = "$var wire 1 c clk $end $var wire 1 r req $end $var wire 1 a ack $end"
  others = "$var wire 1 s rst $end $var wire 1 rr x $end $var wire 1 cc y $end $var wire 2 # z $end"
  parse("{header} {others} $enddefinitions $end\n{changes}", interface.signals(), handshake)
}

const dump: Str = """
  $date today $end
  $comment $var wire 1 ? clk in a comment $end
  $timescale 1ns $end
  $scope module tb $end
  $var reg 1 ! clk $end
  $var wire 1 " req $end
  $var wire 8 # data [7:0] $end
  $scope module dut $end
  $var wire 1 ! clk $end
  $var wire 1 $ req $end
  $var wire 1 % lane [0] $end
  $var wire 1 & lane [1] $end
  $var real 64 ' volts $end
  $upscope $end
  $var wire 1 ( ack $end
  $var wire 1 ) nack $end
  $upscope $end
  $enddefinitions $end
  #0 $dumpvars 0! x" bx # 0$ 0% 1& r0.5 ' x( 1) $end
  #5 1! 0" 0(
  #10 0! b1 "
  #15 1! b1010 # 1$
  #20 0! $comment #1 1! $end
  #25 1( 1!
  #30 0!
  #35 1!
  """

test "signals are found by their path or its end, and sampled just before the clock rises" {
  expect is_vcd("\n {dump}") and not is_vcd("cycle,req,ack")
  expect parse_rising(dump, with_names("tb.req")) == drawn("_###", "___#")
  expect parse_rising(dump, with_names(each("tb.dut.req", "dut.req"))) == drawn("__##", "___#")

  // This one is high from the start, so the acknowledge has to be known there too.
  expect parse_rising(dump.replace("x(", "0("), with_names("lane[1]")) == drawn("####", "___#")
}

test "a name has to pick out one signal, of one bit" {
  expect parse_rising(dump, with_names("req")) fails Unreadable {
    line: 10,
    problem: "several signals are named req",
  }

  expect parse_rising(dump, with_names("lane")) fails Unreadable {
    line: 12,
    problem: "several signals are named lane",
  }

  expect parse_rising(dump, with_names("data")) fails Unreadable {
    line: 7,
    problem: "data isn't one bit",
  }

  expect parse_rising(dump, with_names("eq")) fails Unreadable {
    line: 18,
    problem: "no signal is named eq",
  }
}

test "a whole path wins over the end of a longer one, and two signals may be one net" {
  text = """
    $scope module a $end $var wire 1 z req $end $upscope $end
    $var wire 1 c clk $end $var wire 1 r req $end $var wire 1 r ack $end $enddefinitions $end
    0c 1r 0z #1 1c
    """

  expect parse_rising(text, usual) == drawn("#", "#")
}

test "one variable isn't read as two of the signals" {
  expect parse_rising(dump, with_names("tb.ack")) fails Unreadable {
    line: 15,
    problem: "ack names the same variable as another signal",
  }
}

test "a problem names the first variable that causes it, however many alike come before" {
  alike = "$var reg 1 r req $end\n".repeat(3)
  header = "$var reg 1 c clk $end $var reg 1 a ack $end $scope module tb $end\n{alike}"
  rivals = "$var reg 1 y req $end\n$var reg 1 z req $end $enddefinitions $end"
  expect parse_rising(header + rivals, usual) fails Unreadable {
    line: 5,
    problem: "several signals are named req",
  }

  inner = "$scope module dut $end\n{alike} $enddefinitions $end"
  expect parse_rising(header + inner, with_names("req", "dut.req")) fails Unreadable {
    line: 6,
    problem: "dut.req names the same variable as another signal",
  }
}

test "the reset is found as the other signals are" {
  for (name, reset) in [("dut.req", "__##"), ("tb.dut.lane[0]", "____"), ("lane[1]", "####")] {
    expect parse_rising(dump, Description { ..with_reset(name), request_signal: "tb.req" })
      == drawn("_###", "___#", reset)
  }

  for (name, problem) in [
    ("rst", "no signal is named rst"),
    ("lane", "several signals are named lane"),
    ("data", "data isn't one bit"),
    ("tb.ack", "tb.ack names the same variable as another signal"),
  ] {
    expect parse_rising(dump, Description {
      ..with_reset(name),
      request_signal: "tb.req",
    }) fails why and why.problem == problem
  }
}

test "the reset is sampled just before the clock rises, and holds until it changes" {
  changes = "0c 0r 0a 1s #1 0s 1c #2 0c 1s #3 0s #4 1c b1 s #5 0c #6 1c #7 0c #8 1c"
  expect parse_changes(changes, with_reset()) == drawn("____", "____", "#_##")
  expect parse_changes(changes, with_reset(is_active_low: true)) == drawn("____", "____", "_#__")
}

test "an event isn't read as a level" {
  text = """
    $var reg 1 c clk $end $var reg 1 a ack $end
    $var event 1 r req $end $enddefinitions $end
    0c 1r 0a #1 1c #2 0c #3 1c #4 0c 1r #5 1c
    """

  expect parse_rising(text, usual) fails Unreadable { line: 2, problem: "req isn't one bit" }
}

test "any kind of variable shows each of its pulses, or else is unreadable" {
  // IEEE 1364's kinds and three of SystemVerilog's, each with how its rise and its fall are
  // written.
  levels = "reg wire tri tri0 tri1 triand trior trireg wand wor supply0 supply1 parameter logic bit"
  others: List<(Str, Str, Str)> = [
    ("event 1", "1r", ""),
    ("real 1", "r1 r", "r0 r"),
    ("realtime 1", "r1 r", "r0 r"),
    ("integer 32", "b1 r", "b0 r"),
    ("time 64", "b1 r", "b0 r"),
    ("string 1", "s1 r", "s0 r"),
  ]

  for kind in levels.words() {
    expect two_pulses("{kind} 1", "1r", "0r") == drawn("#_#", "___")
  }

  for (kind, rise, fall) in others { expect two_pulses(kind, rise, fall) fails Unreadable { .. } }
}

fn two_pulses(kind_and_size: Str, rise: Str, fall: Str) -> Waveform {
  header = "$var reg 1 c clk $end $var {kind_and_size} r req $end $var reg 1 a ack $end"
  changes = "0c 0a {rise} #1 1c #2 0c {fall} #3 1c #4 0c {rise} #5 1c"
  parse_rising("{header} $enddefinitions $end {changes}", usual)
}

test "a scope with no name doesn't hide the declaration after it" {
  text = """
    $scope module $end $var wire 1 r req $end
    $scope module dut $end $var wire 1 z req $end $upscope $end
    $var wire 1 c clk $end $var wire 1 a ack $end
    $upscope $end $enddefinitions $end
    0c 1r 0z 0a #1 1c
    """

  expect parse_rising(text, usual) == drawn("#", "_")
}

test "only a clock that goes from low to high between two times makes a cycle" {
  expect parse_changes("#0 1c 1r 0a #1 0c #2 1c 0c #3 Hc Lr #3 #4 1c #5 0c #6 1a #6 1c")
    == drawn("#_", "__")
}

test "an unknown value that could hide an edge or a cycle makes the file unreadable" {
  start = "0c 0r 0a #1 1c #2 0c\n"
  expect parse_changes("{start}xr\n#3 1c") fails Unreadable {
    line: 4,
    problem: "the request is unknown in cycle 1",
  }

  expect parse_changes("{start}Za\n#3 1c") fails Unreadable {
    line: 4,
    problem: "the acknowledge is unknown in cycle 1",
  }

  expect parse_changes(
    "{start}#3 {each("xc", "$dumpoff $end")} #8 $dumpon 0c 0r 0a $end\n#9 1c"
  ) fails Unreadable { line: 4, problem: "the clock is unknown before cycle 1" }

  // These hide nothing.
  expect parse_changes("{start}xr #3 1r #4 1c #5 $dumpoff xc xr xa $end") == drawn("_#", "__")
}

// A signal's samples have a character for each cycle. The clock rises for cycle n on line n + 2.
fn parse_samples(
  request: Str,
  acknowledge: Str,
  reset: Str = "",
  interface: Description = usual,
  handshake: Handshake = :rising,
) -> Waveform {
  var changes = ""
  for cycle in 0..request.size {
    levels =
      "{Char(request[cycle])}r {Char(acknowledge[cycle])}a {Char(reset.get(cycle) else 'x')}s"
    changes.add("#{2 * cycle} 0c {levels} #{2 * cycle + 1} 1c\n")
  }

  parse_changes(changes, interface, handshake)
}

test "a signal that has never been known isn't taken for low during a transfer" {
  expect parse_samples("01001000", "xxx00010") fails Unreadable {
    line: 3,
    problem: "the acknowledge is unknown in cycle 1",
  }

  expect parse_samples("xxx00000", "01000000") fails Unreadable {
    line: 3,
    problem: "the request is unknown in cycle 1",
  }

  expect parse_samples("xx001000", "xxx00010") == drawn("____#___", "______#_")
}

test "signals may be unknown in reset, and the reset only until it's first known" {
  (request, acknowledge) = ("x1010x0100", "xx0000x001")
  expect parse_samples(request, acknowledge, "x100011000", with_reset())
    == drawn("___#___#__", "_________#", "##___##___")
  expect parse_samples(request, acknowledge, "x1000x1000", with_reset()) fails Unreadable {
    line: 7,
    problem: "the reset is unknown in cycle 5",
  }
}

test "the clock edge at which dumping stops is still a cycle" {
  expect parse_changes("0c 1r 0a #1 1c #2 0c 1a #3 1c $dumpoff xc xr xa $end") == drawn("##", "_#")
}

test "a malformed file is reported by its line" {
  change = each("#4", "#", "#-1", "#6.5", "1", "2r", "é", "b10 r", "b2 r", "r1.0 r", "b1", "$var")
  expect parse_changes("#5\n{change}\n") fails Unreadable { line: 3, .. }
  declaration = each("", "$upscope $end", "$var wire 1", "$scope", "req", "$end")
  expect parse_rising("$date\n$end {declaration}", usual) fails Unreadable { line: 2, .. }
}

test "what flip-flops drive at one edge is read at the next" (levels: List<(Bool, Bool, Bool)>) {
  var changes = "1c", expected = Waveform.new(:rising)
  for cycle, (request, acknowledge, is_clock_first) in levels {
    driven = " {if request { 1 } else { 0 }}r {if acknowledge { 1 } else { 0 }}a"
    changes.add(if is_clock_first { " 1c{driven}" } else { "{driven} 1c" })
    changes.add("\n#{10 * cycle + 5} 0c\n#{10 * cycle + 10}")
    expected.record(Sample { cycle, request, acknowledge, is_in_reset: false })
  }

  if levels.is_empty() {
    expect parse_changes("{changes} 1c") fails Unreadable { problem: "the clock never rises", .. }
  } else {
    expect parse_changes("{changes} 1c") == expected
  }
}

// ## Dumps with changes between the clock's edges

// With `is_later`, time passes before the change. Otherwise it may be a glitch of no width.
data Change { is_request: Bool, level: Level, spelling: u8, is_later: Bool }

// `request` and `acknowledge` are what the signals settle at, just before the clock rises.
data NoisyCycle {
  while_low: List<Change>,
  request: Bool,
  acknowledge: Bool,
  at_edge: List<Change>,
  while_high: List<Change>,
  has_clock_glitch: Bool,
}

// Each time is on a line of its own.
type Dump { changes: Text = "", time: Int = 0 }

fn Dump.wait(edit self) {
  @time += 1
  @changes.add("\n#{@time}")
}

fn Dump.set(edit self, code: Str, level: Level, spelling: u8 = 0) {
  values: Str = match level {
    :low => "0lL"
    :high => "1hH"
    :unknown => "xXzZuUwW-"
  }

  value = Char(values[Int(spelling / 2) % values.size])
  @changes.add(if spelling % 2 == 0 { " {value}{code}" } else { " b{value} {code}" })
}

fn Dump.add_noise(edit self, changes: [Change], may_wait: Bool = true) {
  for change in changes {
    if change.is_later and may_wait { @wait() }
    @set(if change.is_request { "r" } else { "a" }, change.level, change.spelling)

    // Other signals' codes can look like ours, or like a time.
    @changes.add(" 1rr 0cc b10 #")
  }
}

// Returns the line on which the clock rises.
fn Dump.add_cycle(edit self, cycle: NoisyCycle, request: Level, acknowledge: Level) -> Int {
  @wait()
  @set("c", :low)
  @add_noise(cycle.while_low)
  if cycle.has_clock_glitch { @changes.add(" 1c 0c") }
  @set("r", request)
  @set("a", acknowledge)

  @wait()
  edge_line = @time + 2
  middle = cycle.at_edge.size / 2
  @add_noise(cycle.at_edge[..middle], may_wait: false)
  @set("c", :high)
  @add_noise(cycle.at_edge[middle..], may_wait: false)

  @wait()
  if cycle.has_clock_glitch { @changes.add(" 0c 1c") }
  @add_noise(cycle.while_high)
  edge_line
}

fn known(is_high: Bool) -> Level {
  if is_high { :high } else { :low }
}

// The clock starts as unknown, or goes from that to high, which isn't a cycle.
type Start = nothing | all_unknown | clock_high

fn started(start: Start) -> Dump {
  changes: Text = match start {
    :nothing => ""
    :all_unknown => "$dumpvars xc xr za $end"
    :clock_high => "$dumpvars 1c 1r 1a $end"
  }

  Dump { changes }
}

table sample_of(level: Level) -> Str {
  :low     => "0"
  :high    => "1"
  :unknown => "x"
}

type FewCycles = Int where 0 <= it <= 3

test "only the level just before each edge counts, and one that isn't known yet is low while idle" (
  start: Start,
  request_known_from: FewCycles,
  acknowledge_known_from: FewCycles,
  cycles: List<NoisyCycle>,
) {
  var noisy = started(start), requests = "", acknowledges = ""
  for n, cycle in cycles {
    request: Level = if n < request_known_from { :unknown } else { known(cycle.request) }
    acknowledge: Level = if n < acknowledge_known_from {
      :unknown
    } else {
      known(cycle.acknowledge)
    }

    _ = noisy.add_cycle(cycle, request, acknowledge)
    requests.add(sample_of(request))
    acknowledges.add(sample_of(acknowledge))
  }

  if cycles.is_empty() {
    expect parse_changes(noisy.changes) fails Unreadable { problem: "the clock never rises", .. }
  } else if first_harmful_unknown(requests, acknowledges) is some(expected) {
    expect parse_changes(noisy.changes) fails why and why.problem == expected.problem
  } else {
    expect parse_changes(noisy.changes) == drawn(diagram_of(requests), diagram_of(acknowledges))
  }
}

test "stopping a dump at any point keeps all that it has shown" (
  start: Start,
  cycles: List<NoisyCycle>,
) {
  var noisy = started(start)
  for cycle in cycles.first_items(4) {
    _ = noisy.add_cycle(cycle, known(cycle.request), known(cycle.acknowledge))
  }

  var shown = ""
  for word in noisy.changes.words() {
    shown.add(" {word}")
    stopped = "{shown} $dumpoff xc xr xa $end"
    expected = parse_changes(shown) catch e {
      if e.problem == "the clock never rises" {
        expect parse_changes(stopped) fails why and why == e
      }

      continue  // Otherwise, it ends inside a change.
    }

    expect parse_changes(stopped) == expected
  }
}

type Spoiled = clock | request | acknowledge

test "a signal that becomes unknown again is reported at the first cycle that it could spoil" (
  start: Start,
  first: NoisyCycle,
  more: List<NoisyCycle>,
  spoiled: NoisyCycle,
  signal: Spoiled,
) {
  var noisy = started(start)
  for cycle in [first] + more {
    _ = noisy.add_cycle(cycle, known(cycle.request), known(cycle.acknowledge))
  }

  if signal is :clock { noisy.set("c", :unknown) }
  line = noisy.add_cycle(
    spoiled,
    if signal is :request { :unknown } else { known(spoiled.request) },
    if signal is :acknowledge { :unknown } else { known(spoiled.acknowledge) },
  )

  _ = noisy.add_cycle(first, :low, :low)
  place: Str = if signal is :clock { "before" } else { "in" }
  problem = "the {signal.name} is unknown {place} cycle {more.size + 1}"
  expect parse_changes(noisy.changes) fails why and why.problem == problem and why.line == line
}

test "a dump is read exactly when its clock goes from low to high, whatever else changes" {
  ending = each("", "\n", " \r\n\t\n\n")
  for clock in all_samples(each(0..5)) {
    var changes = "0r 0a"
    for time, level in clock.bytes {
      changes.add("\n#{time} {Char(level)}c {time % 2}r {time % 2}cc")
    }

    if clock.contains("01") {
      expect parse_changes(changes + ending).latest?.cycle == clock.count("01") - 1
    } else {
      expect parse_changes(changes + ending) fails why
        and why == Unreadable { line: 2 + clock.size, problem: "the clock never rises" }
    }
  }
}

// ## Dumps with unknown values anywhere

// Every way to sample a signal for this many cycles.
fn all_samples(cycles: Size) -> List<Text> {
  List.filled_by(3.pow(cycles), n => n.to_radix(3, cycles).replace("2", "x"))
}

// Outside reset, a signal has to be known from the first cycle in which either is high, and once it
// has been known. `reset` is active at 1, and is empty if the interface has none.
fn first_harmful_unknown(request: Str, acknowledge: Str, reset: Str = "") -> Unreadable? {
  for cycle in 0..request.size {
    if reset.get(cycle) == 'x' and reset[..cycle].bytes.any(level => level != 'x') {
      return unknown_in(cycle, "reset")
    }

    running = List.filled_by(cycle + 1, n => n).filter(n => reset.is_empty() or reset[n] == '0')
    if not running.has(cycle) { continue }
    has_begun = running.any(n => request[n] == '1' or acknowledge[n] == '1')
    for (name, samples) in [("request", request), ("acknowledge", acknowledge)] {
      if samples[cycle] == 'x' and (has_begun or running.any(n => samples[n] != 'x')) {
        return unknown_in(cycle, name)
      }
    }
  }

  none
}

fn unknown_in(cycle: Cycle, name: Str) -> Unreadable {
  Unreadable { line: cycle + 2, problem: "the {name} is unknown in cycle {cycle}" }
}

fn diagram_of(samples: Str) -> Text { samples.replace("1", "#").replace("0", "_") }

// The levels that make a signal active at each 1 in `samples`.
fn levels_for(samples: Str, is_active_low: Bool) -> Text {
  if is_active_low { samples.replace("0", "h").replace("1", "l") } else { samples }
}

test "every dump of five cycles is read, unless an unknown value could hide an edge" {
  var interface = usual
  interface.request_active_low = each(false, true)
  interface.acknowledge_active_low = each(false, true)
  signals = all_samples(5)
  for request in signals {
    for acknowledge in signals {
      req = levels_for(request, interface.request_active_low)
      ack = levels_for(acknowledge, interface.acknowledge_active_low)
      if first_harmful_unknown(request, acknowledge) is some(expected) {
        expect parse_samples(req, ack, "", interface) fails why and why == expected
      } else {
        expect parse_samples(req, ack, "", interface)
          == drawn(diagram_of(request), diagram_of(acknowledge))
      }
    }
  }
}

fn check_with_reset(request: Str, acknowledge: Str, reset: Str) {
  inverted = reset.replace("0", "h").replace("1", "l")
  for (levels, interface) in [
    (reset, with_reset()),
    (inverted[..], with_reset(is_active_low: true)),
  ] {
    if first_harmful_unknown(request, acknowledge, reset) is some(expected) {
      expect parse_samples(request, acknowledge, levels, interface) fails why and why == expected
    } else {
      expect parse_samples(request, acknowledge, levels, interface)
        == drawn(diagram_of(request), diagram_of(acknowledge), diagram_of(reset.replace("x", "1")))
    }
  }
}

test "every dump of four cycles is read or refused as its reset says, of either polarity" {
  set_time_limit(2m)
  signals = all_samples(4)
  for request in signals {
    for acknowledge in signals {
      for reset in signals { check_with_reset(request, acknowledge, reset) }
    }
  }
}

test "in every handshake, each readable dump of four cycles is paired as a plain model pairs it" {
  set_time_limit(2m)
  (signals, handshake) = (all_samples(4), each(Handshake.all))
  for reset in signals.filter(samples => not samples.has('x')) {
    for request in signals {
      for acknowledge in signals {
        if first_harmful_unknown(request, acknowledge, reset) is not none { continue }
        waveform = parse_samples(request, acknowledge, reset, with_reset(), handshake)
        expect pairing.pair_edges(waveform, allows_overlap: true)
          == model(diagram_of(request), diagram_of(acknowledge), true, diagram_of(reset), handshake)
      }
    }
  }
}

// ## Dumps with stalls

test "a ready is found as the other signals are" {
  var interface = with_names("tb.req")
  interface.request_ready_signal = "dut.req"
  interface.acknowledge_ready_signal = "lane[1]"
  expect parse(dump, interface.signals(), :pipelined) == drawn("__##", "___#", "", :pipelined)

  is_request = each(true, false)
  (name, problem): (Text, Text) = each(
    ("go", "no signal is named go"),
    ("req", "req names the same variable as another signal"),
    ("data", "data isn't one bit"),
    ("tb.ack", "tb.ack names the same variable as another signal"),
  )

  if is_request {
    interface.request_ready_signal = name
  } else {
    interface.acknowledge_ready_signal = name
  }

  expect parse(dump, interface.signals(), :pipelined) fails why and why.problem == problem
}

// How a signal counts, given its ready. Each is active at 1.
fn counted(samples: Str, ready: Str) -> Text {
  List
    .filled_by(samples.size, n => match (samples[n], ready[n]) {
      ('0', _) | (_, '0') => "0"
      ('1', '1') => "1"
      else => "x"
    })
    .join("")
}

test "every dump of two cycles with stalls is read or refused as its signals count" {
  var interface = usual
  interface.request_active_low = each(false, true)
  interface.request_ready_signal = "go"
  interface.acknowledge_active_low = each(false, true)
  interface.acknowledge_ready_signal = "done"
  header = ["clk", "req", "go", "ack", "done"].map(name => "$var reg 1 {name} {name} $end")
  for samples in all_samples(8) {
    (req, go) = (levels_for(samples[0..2], interface.request_active_low), samples[2..4])
    (ack, done) = (levels_for(samples[4..6], interface.acknowledge_active_low), samples[6..8])
    var text = "{header.join(" ")} $enddefinitions $end"
    for n in 0..2 {
      levels = "{Char(req[n])}req {Char(go[n])}go {Char(ack[n])}ack {Char(done[n])}done"
      text.add("\n#{2 * n} 0clk {levels} #{2 * n + 1} 1clk")
    }

    (request, acknowledge) = (counted(samples[0..2], go), counted(samples[4..6], done))
    if first_harmful_unknown(request, acknowledge) is some(expected) {
      expect parse(text, interface.signals(), :pipelined) fails why and why == expected
    } else {
      expect parse(text, interface.signals(), :pipelined)
        == drawn(diagram_of(request), diagram_of(acknowledge), "", :pipelined)
    }
  }
}

import ./diagrams { drawn }

fn named(request: Str = "req") -> Signals<Text> {
  Signals { clock: "clk", request, acknowledge: "ack" }
}

// The changes begin on line 2.
fn parse_changes(changes: Str) -> Waveform {
  header = "$var wire 1 c clk $end $var wire 1 r req $end $var wire 1 a ack $end"
  parse("{header} $enddefinitions $end\n{changes}", named())
}

const dump: Str = """
  $date today $end
  $comment $var wire 1 ? clk in a comment $end
  $timescale 1ns $end
  $scope module tb $end
  $var reg 1 ! clk $end
  $var wire 1 " req $end
  $var wire 8 # data [7:0] $end
  $scope module dut $end
  $var wire 1 ! clk $end
  $var wire 1 $ req $end
  $var wire 1 % lane [0] $end
  $var wire 1 & lane [1] $end
  $var real 64 ' volts $end
  $upscope $end
  $var wire 1 ( ack $end
  $var wire 1 ) nack $end
  $upscope $end
  $enddefinitions $end
  #0 $dumpvars 0! x" bx # 0$ 0% 1& r0.5 ' x( 1) $end
  #5 1! 0" 0(
  #10 0! b1 "
  #15 1! b1010 # 1$
  #20 0! $comment #1 1! $end
  #25 1( 1!
  #30 0!
  #35 1!
  """

test "signals are found by their path or its end, and sampled just before the clock rises" {
  expect is_vcd("\n {dump}") and not is_vcd("cycle,req,ack")
  expect parse(dump, named("tb.req")) == drawn("_###", "___#")
  expect parse(dump, named(each("tb.dut.req", "dut.req"))) == drawn("__##", "___#")
  expect parse(dump, named("lane[1]")) == drawn("####", "___#")
}

test "a name has to pick out one signal, of one bit" {
  expect parse(dump, named("req")) fails Unreadable {
    line: 10,
    problem: "several signals are named req",
  }

  expect parse(dump, named("lane")) fails Unreadable {
    line: 12,
    problem: "several signals are named lane",
  }

  expect parse(dump, named("data")) fails Unreadable { line: 7, problem: "data isn't one bit" }
  expect parse(dump, named("eq")) fails Unreadable { line: 18, problem: "no signal is named eq" }
}

test "a whole path wins over the end of a longer one, and two signals may be one net" {
  text = """
    $scope module a $end $var wire 1 z req $end $upscope $end
    $var wire 1 c clk $end $var wire 1 r req $end $var wire 1 r ack $end $enddefinitions $end
    0c 1r 0z #1 1c
    """

  expect parse(text, named()) == drawn("#", "#")
}

test "only a clock that goes from low to high between two times makes a cycle" {
  expect parse_changes("#0 1c 1r 0a #1 0c #2 1c 0c #3 Hc Lr #3 #4 1c #5 0c #6 1a #6 1c")
    == drawn("#_", "__")
}

test "an unknown value that could hide an edge or a cycle makes the file unreadable" {
  start = "0c 0r 0a #1 1c #2 0c\n"
  expect parse_changes("{start}xr\n#3 1c") fails Unreadable {
    line: 4,
    problem: "the request is unknown in cycle 1",
  }

  expect parse_changes("{start}Za\n#3 1c") fails Unreadable {
    line: 4,
    problem: "the acknowledge is unknown in cycle 1",
  }

  expect parse_changes(
    "{start}#3 {each("xc", "$dumpoff $end")} #8 $dumpon 0c 0r 0a $end\n#9 1c"
  ) fails Unreadable { line: 4, problem: "the clock is unknown before cycle 1" }

  // These hide nothing.
  expect parse_changes("{start}xr #3 1r #4 1c #5 $dumpoff xc xr xa $end") == drawn("_#", "__")
}

test "a malformed file is reported by its line" {
  change = each("#4", "#", "#-1", "#6.5", "1", "2r", "é", "b10 r", "b2 r", "r1.0 r", "b1", "$var")
  expect parse_changes("#5\n{change}\n") fails Unreadable { line: 3, .. }
  declaration = each("", "$upscope $end", "$var wire 1", "$scope", "req", "$end")
  expect parse("$date\n$end {declaration}", named()) fails Unreadable { line: 2, .. }
}

test "what flip-flops drive at one edge is read at the next" (levels: List<(Bool, Bool, Bool)>) {
  var changes = "1c", expected = Waveform.new()
  for cycle, (request, acknowledge, is_clock_first) in levels {
    driven = " {if request { 1 } else { 0 }}r {if acknowledge { 1 } else { 0 }}a"
    changes.add(if is_clock_first { " 1c{driven}" } else { "{driven} 1c" })
    changes.add("\n#{10 * cycle + 5} 0c\n#{10 * cycle + 10}")
    expect expected.record(Sample { cycle, request, acknowledge })
  }

  expect parse_changes("{changes} 1c") == expected
}

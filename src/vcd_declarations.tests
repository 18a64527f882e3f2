// These draw their declarations. vcd_trace.tests has examples, in whole dumps.
import ./descriptions { Description, with_names, with_reset }

type ScopeName = tb | dut
type VariableName = valid | ready
type Net = Int where 0 <= it <= 2

type Declaration = enter(ScopeName?) | leave | variable(VariableName, Net) | comment

data Declared { path: List<Text>, code: Text }

// Returns a line for each declaration, and the variables that they declare.
fn header_of(declarations: [Declaration]) -> (List<Text>, List<Declared>) {
  var lines: List<Text> = ["$var reg 1 c clk $end", "$var reg 1 a ack $end"]
  var scopes = List<ScopeName?>(), variables = List<Declared>()
  for declaration in declarations {
    match declaration {
      :enter(scope) => {
        scopes.push(scope)
        lines.push("$scope module {if scope is some(name) { name.name } else { "" }} $end")
      }
      :leave => if scopes.pop() is not none { lines.push("$upscope $end") }
      :variable(name, net) => {
        path = scopes.filter_map(scope => scope).map(scope => "{scope}") + ["{name}"]
        variables.push(Declared { path, code: "n{net}" })
        lines.push("$var wire 1 n{net} {name} $end")
      }
      :comment => lines.push("$comment $scope $var $end")
    }
  }

  lines.push("$enddefinitions $end")
  (lines, variables)
}

// The variables whose whole path is `name`, or else those whose path ends with it.
fn meant_by(name: Str, variables: [Declared]) -> List<Declared> {
  parts = name.split('.').map(part => copy part)
  whole = variables.filter(variable => variable.path == parts)
  if not whole.is_empty() { return whole }
  variables.filter(variable => variable.path.last_items(parts.size) == parts)
}

fn only_code(variables: [Declared]) -> Text? {
  first = try variables.first()
  if variables.all(variable => variable.code == first.code) { first.code } else { none }
}

fn request_code_in(lines: [Text], interface: Description) -> Text? {
  text = lines.join("\n")
  var words = Words(text)
  found = read_declarations(edit words, interface.signals()) catch _ { return none }
  found.wires.first_where(wire => wire.signal.purpose is :request)?.code.utf8_lossy()
}

const some_names: List<Text> = ["valid", "tb.valid", "dut.valid", "tb.dut.valid", "dut.ready"]

test "a name finds the net that was declared under it, if there's just one" (
  declarations: List<Declaration>,
) {
  (lines, variables) = header_of(declarations)
  for name in some_names {
    expect request_code_in(lines, with_names(name)) == only_code(meant_by(name, variables))
  }
}

test "signals may share a net, but never a variable" (declarations: List<Declaration>) {
  (lines, variables) = header_of(declarations)
  for one in some_names {
    for other in some_names {
      (ones, others) = (meant_by(one, variables), meant_by(other, variables))
      is_readable = only_code(ones) is not none
        and only_code(others) is not none
        and not ones.any(variable => others.has(variable))

      for interface in [
        with_names(request: one, acknowledge: other),
        with_names(request: other, acknowledge: "ack", clock: one),
        with_names(request: "ack", acknowledge: other, clock: one),
        Description { ..with_reset(other), request_signal: one },
      ] {
        expect (request_code_in(lines, interface) is not none) == is_readable
      }
    }
  }
}

test "a declaration that has lost its end, or a variable its name, is never read past" (
  declarations: List<Declaration>,
) {
  (lines, _) = header_of([:variable(:valid, 0)] + declarations.filter(one => one is not :comment))
  for n, line in lines {
    for damaged in [line.trim_suffix("$end"), "$var wire 1 n0 $end", "$var wire 1 $end"] {
      spoiled = lines[..n] + [copy damaged] + lines[n + 1..] + ["#0 $dumpvars 0c $end"]
      expect request_code_in(spoiled, with_names("valid")) is none
    }
  }
}

// Finds an interface's signals among the variables that a value change dump declares. A signal's
// name is a variable's whole path, such as tb.dut.req, or an end of it that no other has.
import ./signals { Signal }
import ./vcd_words { Words }
import ./waveform { Unreadable }

// One of the interface's signals, and the code that its changes have.
pub data Wire { signal: Signal, code: [u8] }

// `codes` has those of the dump's other variables too.
pub data Declarations { wires: List<Wire>, codes: Set<[u8]> }

pub fn read_declarations(edit words: Words, signals: [Signal]) -> Declarations {
  var search = Search { signals }, codes = Set<[u8]>(), next_id: Size = 0
  var path = "", outer_sizes = List<Size>()
  loop {
    match words.required() {
      "$scope" => {
        _ = words.required_field()  // its kind
        outer_sizes.push(path.size)

        // A scope with no name adds nothing to the path.
        if words.field() is some(name) {
          add_part(edit path, name)
          words.skip_fields()
        }
      }
      "$upscope" => {
        path.truncate(outer_sizes.pop() else fail words.unreadable("there's no scope to leave"))
        words.skip_fields()
      }
      "$var" => {
        variable = read_variable(edit words, edit path, next_id, signals)
        next_id += 1
        codes.add(variable.code)
        search.consider(variable)
      }
      "$enddefinitions" => break
      word if word.starts_with("$") and word != "$end" => words.skip_command()
      else => fail words.unreadable("a declaration was expected")
    }
  }

  if words.required() != "$end" { fail words.unreadable("$end was expected") }
  search.refuse_shared_variables()
  wires =
    List.filled_by(signals.size, n => Wire { signal: signals[n], code: search.code(n, words) })
  Declarations { wires, codes }
}

fn add_part(edit path: Text, name: [u8]) {
  path.push('.')
  path.add(name.utf8_lossy())
}

// The variable's name is added to `path` and taken off again, since a path can be too long to copy
// for each variable.
fn read_variable(edit words: Words, edit path: Text, id: Size, signals: [Signal]) -> Variable {
  // An event is declared with a size of 1, but has no level, and is never written as low.
  (kind, size) = (words.required_field(), words.required_field())
  is_one_bit = size == "1" and kind != "event"
  code = words.required()  // It may be any word, even a keyword.
  (line, scope_size) = (words.line, path.size)
  add_part(edit path, words.required_field())
  var fits = signals.map(signal => fit_of(signal.name, path))

  // One bit of a bus is declared as `req [2]`, and can also be asked for as req[2].
  if words.field() is some(selection) {
    path.add(selection.utf8_lossy())
    for n, edit fit in fits {
      if fit is :no { fit = fit_of(signals[n].name, path) }
    }

    words.skip_fields()
  }

  path.truncate(scope_size)
  Variable { id, code, is_one_bit, line, fits }
}

// ## Finding a signal by its name

// Whether a name is a variable's whole path, or only an end of it.
type Fit = no | partial | exact

// `path` has a dot before each of its parts.
fn fit_of(name: Str, path: Str) -> Fit {
  scope = path.strip_suffix(name) else return :no
  if scope == "." { :exact } else if scope.ends_with(".") { :partial } else { :no }
}

// Changes refer to a variable by its code. Variables that are the same net may share one, so
// they're told apart by `id`, which counts them in the order of the file. `fits` has one for each
// signal.
data Variable { id: Size, code: [u8], is_one_bit: Bool, line: Size, fits: List<Fit> }

// In its methods, `n` is a signal's position in `signals`.
type Search { signals: [Signal], kept: List<Variable> = [] }

// The names can fit millions of variables. Of those that they fit alike, a problem can only be
// about the first, or the first with another code, so no more are kept.
fn Search.consider(edit self, take variable: Variable) {
  is_known = @kept.any(one => one.fits == variable.fits and one.code == variable.code)
  if not is_known and @kept.count(one => one.fits == variable.fits) < 2 { @kept.push(variable) }
}

// The variables whose path is the signal's name, or else those whose path ends with it.
fn Search.matches(self, n: Size) -> List<Variable> {
  exact = @kept.filter(variable => variable.fits[n] is :exact)
  if exact.is_empty() { @kept.filter(variable => variable.fits[n] is :partial) } else { exact }
}

fn Search.code(self, n: Size, words: Words) -> [u8] {
  (name, matches) = (@signals[n].name, @matches(n))
  first = matches.first() else fail words.unreadable("no signal is named {name}")
  if matches.first_where(variable => variable.code != first.code) is some(other) {
    fail Unreadable { line: other.line, problem: "several signals are named {name}" }
  }

  if not first.is_one_bit {
    fail Unreadable { line: first.line, problem: "{name} isn't one bit" }
  }

  first.code
}

// Names such as req and tb.req can find the same variable, whose edges would answer themselves. The
// later of the two is named, where the readies come last.
fn Search.refuse_shared_variables(self) {
  var taken = Set<Size>()
  positions = List.filled_by(@signals.size, n => n)
  for n in positions.sorted_by(n => @signals[n].is_ready()) {
    for variable in @matches(n) {
      if not taken.add(variable.id) {
        problem = "{@signals[n].name} names the same variable as another signal"
        fail Unreadable { line: variable.line, problem }
      }
    }
  }
}

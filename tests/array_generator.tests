// Writes random programs that make, pass, return and abandon arrays.
//
// The main program and each procedure have an array, a name and a label. Procedure n is at level n,
// and routine n is at level n too.
import ./shorthand { assemble_shorthand }
import ./writer { Writer }

const deepest = 3
const an_array = 0
const a_name = 1
const a_label = 2

pub fn random_array_program(seed: Int) -> List<u8> {
  var writer = Writer.new(seed)
  var source = """
    begin 0 0 3 | {writer.new_array()} | store 0 {an_array} | push 0 | store 0 {a_name}
      label 0 resume0 | store 0 {a_label}
      again: {writer.statements(0)} | resume0: {writer.call(0)} | drop | jump again
    """

  for level in 1..=deepest {
    source += """

      p{level}: begin {level} 3 0 | {writer.statements(level)}
        resume{level}: {writer.statements(level)} | {writer.array(level)} | leave
      r{level}: begin {level} 0 0 | {writer.element(level - 1)} | leave
      """
  }

  assemble_shorthand(source)
}

fn Writer.statements(edit self, level: Int) -> Text { "{@statement(level)} | {@statement(level)}" }

fn Writer.statement(edit self, level: Int) -> Text {
  outer = @visible_level(level)
  match @rng.below(32) {
    0..=7 => "{@push_number()} | {@element(level)} | write"
    8..=13 if level < deepest => "{@call(level)} | drop"
    14 => "{@call(level)} | store {outer} {an_array}"
    15..=17 => "{@array(level)} | store {level} {an_array}"
    18 => "{@array(level)} | store {outer} {an_array}"
    19..=20 => "{@array(level)} | {@element(level)} | write"
    21..=23 => "{@array(level)} | bounds {@rng.between(1, @dimensions())} | output | output"
    24 => "{@element(level)} | read"
    25 => "load {outer} {a_label} | go_to"
    26 => {
      uses = ["copy", "duplicate | write", "push 0 | index", "array 1", "store 0 0", "leave"]
      word = if @rng.chance(0.5) { @array(level) } else { @element(level) }
      "{word} | {@one_of(uses)}"
    }
    else => "{@push_number()} | store {outer} {a_name} | load {outer} {a_name} | output"
  }
}

fn Writer.call(edit self, level: Int) -> Text {
  callee = min(level + 1, deepest)
  name = match @rng.below(3) {
    0 => "routine r{callee}"
    1 => "reference {level} {a_name}"
    else => @element(level)
  }

  "{@array(level)} | {name} | label {level} resume{level} | call p{callee}"
}

fn Writer.array(edit self, level: Int) -> Text {
  held = "load {@visible_level(level)} {an_array}"
  match @rng.below(6) {
    0 => @new_array()
    1 => "{held} | copy"
    else => held
  }
}

fn Writer.new_array(edit self) -> Text {
  count = @dimensions()
  var text = ""
  for _ in 0..count { text += "push {@number(-1, 0)} | push {@number(1, 2)} | " }
  "{text} array {count}"
}

fn Writer.element(edit self, level: Int) -> Text {
  count = @dimensions()
  var text = @array(level)
  for _ in 0..count { text += " | push {@number(0, 1)}" }
  "{text} | element {count}"
}

// Nearly all of one program's arrays have the same number of dimensions, so that it runs a while.
fn Writer.dimensions(edit self) -> Int {
  if @rng.chance(0.02) { @rng.between(1, 4) } else { @seed.floor_mod(3) + 1 }
}

// Usually returns a number from `low` to `high`.
fn Writer.number(edit self, low: Int, high: Int) -> Int {
  odd = [Int.min_value(), -2, -1, 2, 3, 1 << 32, Int.max_value()]
  if @rng.chance(0.01) { @one_of(odd) } else { @rng.between(low, high) }
}

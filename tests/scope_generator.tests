// Writes random programs that pass procedures, labels and names, and run a while before they trap.
//
// Each level has two procedures and two routines. So that any procedure's frame can enclose any
// code of the next level, they all have the same variables, and a routine has none.
import ../instructions { Opcode }
import ./shorthand { assemble_shorthand }
import ./writer { Writer }

const deepest = 4
const a_procedure = 0
const a_label = 1
const a_name = 2
const a_number = 3

// The main program outputs its arguments, and then reuses their variables.
pub fn random_scope_program(seed: Int, parameter_count: Size = 0) -> List<u8> {
  var writer = Writer.new(seed)
  var source = "begin 0 {parameter_count} {max(4 - parameter_count, 0)} | "
  for offset in 0..parameter_count { source += "load 0 {offset} | output | " }
  source += """
    procedure p1_0 | store 0 {a_procedure} | label 0 resume0_0 | store 0 {a_label}
    push 0 | store 0 {a_name} | push 0 | store 0 {a_number}
    resume0_0: {writer.statements(0, 2)} | resume0_1: {writer.call(0)} | jump resume0_0
    """

  for level in 1..=deepest {
    for twin in 0..2 {
      name = "{level}_{twin}"
      source += """

        p{name}: begin {level} 3 1 | {writer.push_number()} | store {level} {a_number}
          {now_and_then_jump("end{name}")} | {writer.statements(level, 2)}
          resume{name}: {writer.statements(level, 1)}
          end{name}: load {level} {a_number} | leave
        r{name}: begin {level} 0 0
          {now_and_then_jump("answer{name}")} | {writer.statements(level - 1, writer.rng.below(2))}
          answer{name}: {writer.variable_or_number(level - 1)} | leave
        """
    }
  }

  assemble_shorthand(source)
}

// Lets a recursion end, by way of a counter in the main program.
fn now_and_then_jump(target: Str) -> Text {
  "load 0 {a_number} | push 1 | add | duplicate | store 0 {a_number} | push 3 | remainder"
    + "| jump_if_zero {target}"
}

// Here and below, `level` is the innermost one that has variables.
fn Writer.statements(edit self, level: Int, count: Int) -> Text {
  var text = ""
  for _ in 0..count { text += "{@statement(level)} | " }
  text
}

fn Writer.statement(edit self, level: Int) -> Text {
  outer = @visible_level(level)
  match @rng.below(42) {
    0..=13 => @call(level)
    14..=20 => "{@arguments(level)} | load {outer} {a_procedure} | apply 3 | output"
    21..=25 => "load {outer} {a_name} | output"
    26..=27 => "{@push_number()} | store {outer} {a_name}"
    28 => "{@variable_or_number(level)} | read | output"
    29 => "{@push_number()} | reference {outer} {a_name} | write"
    30..=32 => "{@procedure(level)} | store {outer} {a_procedure}"
    33 => "{@label(level)} | store {outer} {a_label}"
    34..=35 => "{@label(level)} | go_to"
    36..=37 => @arithmetic(level)
    38..=39 => @careless_use(level)
    else => @any_instruction()
  }
}

fn Writer.call(edit self, level: Int) -> Text {
  "{@arguments(level)} | call p{@callee(level)} | output"
}

// Favors going deeper, or few runs would get far from the main program.
fn Writer.callee(edit self, level: Int) -> Text {
  "{min(@rng.between(1, 2 * level + 2), min(level + 1, deepest))}_{@rng.below(2)}"
}

fn Writer.arguments(edit self, level: Int) -> Text {
  name = if @rng.chance(0.5) { "routine r{@callee(level)}" } else { @variable_or_number(level) }
  "{@procedure(level)} | {@label(level)} | {name}"
}

fn Writer.procedure(edit self, level: Int) -> Text {
  if @rng.chance(0.5) { return "load {@visible_level(level)} {a_procedure}" }
  "procedure p{@callee(level)}"
}

fn Writer.label(edit self, level: Int) -> Text {
  outer = @visible_level(level)
  if @rng.chance(0.5) { return "load {outer} {a_label}" }
  "label {outer} resume{outer}_{@rng.below(2)}"
}

fn Writer.variable_or_number(edit self, level: Int) -> Text {
  outer = @visible_level(level)
  match @rng.below(6) {
    0..=1 => "reference {outer} {a_name}"
    2..=3 => "reference {outer} {a_number}"
    4 => "reference {outer} 0 | push {@rng.between(a_name, a_number)} | index"
    else => "load {outer} {a_number}"
  }
}

fn Writer.arithmetic(edit self, level: Int) -> Text {
  operations = ["add", "subtract", "multiply", "divide", "remainder", "equal", "less"]
  numbers = [-1, 0, 1, 2, 3, 50, Int.min_value(), Int.max_value()]
  "load {@visible_level(level)} {a_name} | push {@one_of(numbers)}"
    + "| {@one_of(operations)} | output"
}

// Uses a variable or a reference, whatever kind it is.
fn Writer.careless_use(edit self, level: Int) -> Text {
  outer = @visible_level(level)
  uses = ["output", "go_to", "apply 0", "write", "add", "push 1 | index", "store {outer} {a_name}"]
  "push 1 | {if @rng.chance(0.5) { "load" } else { "reference" }} {outer} {@rng.below(4)}"
    + "| {@one_of(uses)}"
}

// An instruction that loads, but that no compiler would have put here.
fn Writer.any_instruction(edit self) -> Text {
  opcode = @one_of(Opcode.all)
  least = if opcode is :array | :element | :bounds { 1 } else { 0 }
  var text = copy opcode.name
  for field in opcode.fields {
    text += if field is :target { " r{@callee(deepest)}" } else { " {least + @rng.below(5)}" }
  }

  text
}

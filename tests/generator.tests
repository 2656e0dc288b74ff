// Writes random programs that run for a while before they trap.
//
// Each level has two procedures and two routines. So that any procedure's frame can enclose any
// code of the next level, they all have the same variables, and a routine has none.
import random { Rng }
import ../instructions { Opcode }
import ./shorthand { assemble_shorthand }

const deepest = 4
const a_procedure = 0
const a_label = 1
const a_name = 2
const a_number = 3

// The main program outputs its arguments, and then reuses their variables.
pub fn random_program(seed: Int, parameter_count: Size = 0) -> List<u8> {
  var rng = random.new(seed)
  var source = "begin 0 {parameter_count} {max(4 - parameter_count, 0)} | "
  for offset in 0..parameter_count { source += "load 0 {offset} | output | " }
  source += """
    procedure p1_0 | store 0 {a_procedure} | label 0 resume0_0 | store 0 {a_label}
    push 0 | store 0 {a_name} | push 0 | store 0 {a_number}
    resume0_0: {statements(edit rng, 0, 2)} | resume0_1: {call(edit rng, 0)} | jump resume0_0
    """

  for level in 1..=deepest {
    for twin in 0..2 {
      name = "{level}_{twin}"
      source += """

        p{name}: begin {level} 3 1 | push {rng.below(100)} | store {level} {a_number}
          {now_and_then_jump("end{name}")} | {statements(edit rng, level, 2)}
          resume{name}: {statements(edit rng, level, 1)}
          end{name}: load {level} {a_number} | leave
        r{name}: begin {level} 0 0
          {now_and_then_jump("answer{name}")} | {statements(edit rng, level - 1, rng.below(2))}
          answer{name}: {variable_or_number(edit rng, level - 1)} | leave
        """
    }
  }

  assemble_shorthand(source)
}

// Lets a recursion end, by way of a counter in the main program.
fn now_and_then_jump(target: Str) -> Text {
  "load 0 {a_number} | push 1 | add | duplicate | store 0 {a_number} | push 3 | remainder"
    + "| jump_if_zero {target}"
}

// Here and below, `level` is the innermost one that has variables.
fn statements(edit rng: Rng, level: Int, count: Int) -> Text {
  var text = ""
  for _ in 0..count { text += "{statement(edit rng, level)} | " }
  text
}

fn statement(edit rng: Rng, level: Int) -> Text {
  outer = rng.between(0, level)
  match rng.below(42) {
    0..=13 => call(edit rng, level)
    14..=20 => "{arguments(edit rng, level)} | load {outer} {a_procedure} | apply 3 | output"
    21..=25 => "load {outer} {a_name} | output"
    26..=27 => "push {rng.below(100)} | store {outer} {a_name}"
    28 => "{variable_or_number(edit rng, level)} | read | output"
    29 => "push {rng.below(100)} | reference {outer} {a_name} | write"
    30..=32 => "{procedure(edit rng, level)} | store {outer} {a_procedure}"
    33 => "{label(edit rng, level)} | store {outer} {a_label}"
    34..=35 => "{label(edit rng, level)} | go_to"
    36..=37 => arithmetic(edit rng, level)
    38..=39 => careless_use(edit rng, level)
    else => any_instruction(edit rng)
  }
}

fn call(edit rng: Rng, level: Int) -> Text {
  "{arguments(edit rng, level)} | call p{callee(edit rng, level)} | output"
}

// Favors going deeper, or few runs would get far from the main program.
fn callee(edit rng: Rng, level: Int) -> Text {
  "{min(rng.between(1, 2 * level + 2), min(level + 1, deepest))}_{rng.below(2)}"
}

fn arguments(edit rng: Rng, level: Int) -> Text {
  name = if rng.chance(0.5) {
    "routine r{callee(edit rng, level)}"
  } else {
    variable_or_number(edit rng, level)
  }

  "{procedure(edit rng, level)} | {label(edit rng, level)} | {name}"
}

fn procedure(edit rng: Rng, level: Int) -> Text {
  if rng.chance(0.5) { return "load {rng.between(0, level)} {a_procedure}" }
  "procedure p{callee(edit rng, level)}"
}

fn label(edit rng: Rng, level: Int) -> Text {
  outer = rng.between(0, level)
  if rng.chance(0.5) { return "load {outer} {a_label}" }
  "label {outer} resume{outer}_{rng.below(2)}"
}

fn variable_or_number(edit rng: Rng, level: Int) -> Text {
  outer = rng.between(0, level)
  match rng.below(6) {
    0..=1 => "reference {outer} {a_name}"
    2..=3 => "reference {outer} {a_number}"
    4 => "reference {outer} 0 | push {rng.between(a_name, a_number)} | index"
    else => "load {outer} {a_number}"
  }
}

fn arithmetic(edit rng: Rng, level: Int) -> Text {
  operations = ["add", "subtract", "multiply", "divide", "remainder", "equal", "less"]
  numbers = [-1, 0, 1, 2, 3, 50, Int.min_value(), Int.max_value()]
  "load {rng.between(0, level)} {a_name} | push {numbers[rng.below(numbers.size)]}"
    + "| {operations[rng.below(operations.size)]} | output"
}

// Uses a variable or a reference, whatever kind it is.
fn careless_use(edit rng: Rng, level: Int) -> Text {
  outer = rng.between(0, level)
  uses = ["output", "go_to", "apply 0", "write", "add", "push 1 | index", "store {outer} {a_name}"]
  "push 1 | {if rng.chance(0.5) { "load" } else { "reference" }} {outer} {rng.below(4)}"
    + "| {uses[rng.below(uses.size)]}"
}

// An instruction that loads, but that no compiler would have put here.
fn any_instruction(edit rng: Rng) -> Text {
  opcode = Opcode.all[rng.below(Opcode.all.size)]
  least = if opcode is :array | :element | :bounds { 1 } else { 0 }
  var text = copy opcode.name
  for field in opcode.fields {
    text += if field is :target {
      " r{callee(edit rng, deepest)}"
    } else {
      " {least + rng.below(5)}"
    }
  }

  text
}

// Writes random programs whose procedures and routines hand over to one another by tail calls.
//
// Each level has a routine and three procedures, whose frames are of different sizes. The first
// variable of a procedure or the main program is a name, which can be read and usually written.
import ./shorthand { assemble_shorthand }
import ./writer { Writer }

const deepest = 3
const twins = 3

// A procedure has one more parameter than its twin's number.
pub fn random_tail_call_program(seed: Int) -> List<u8> {
  var writer = Writer.new(seed)
  var source = """
    begin 0 0 2 | push 0 | duplicate | store 0 0 | store 0 1
      again: {writer.statement(0)} | push 100 | {writer.call(0)}
      read | output | output | jump again
    """

  for level in 1..=deepest {
    source += "| r{level}: begin {level} 0 0 | {writer.tail_call(level, level - 1)}"
    for twin in 0..twins {
      // A counter in the main program lets the rounds end.
      source += """

        p{level}_{twin}: begin {level} {twin + 1} {writer.rng.below(4)}
          load 0 1 | push 1 | add | duplicate | store 0 1 | push 3 | remainder
          jump_if_zero end{level}_{twin}
          {writer.statement(level)} | {writer.statement(level)} | {writer.tail_call(level, level)}
          end{level}_{twin}: reference {writer.rng.below(level)} 0 | leave
        """
    }
  }

  assemble_shorthand(source)
}

// Here and below, `named` is the innermost level that has a name.
fn Writer.statement(edit self, named: Int) -> Text {
  outer = @visible_level(named)
  match @rng.below(40) {
    0..=7 => "{@call(named)} | drop"
    8..=15 => "load {outer} 0 | output"
    16..=23 => "{@push_number()} | store {outer} 0"
    24..=31 => "push 1 | push {@rng.below(5)} | array 1"
    32..=38 => @push_number()
    else => "tail_call p{@rng.between(1, deepest)}_{@rng.below(twins)}"
  }
}

fn Writer.call(edit self, named: Int) -> Text {
  @with_arguments("call", min(named + 1, deepest), named)
}

// Seldom passes a word that belongs to the frame that's given up, or few runs would get far.
fn Writer.tail_call(edit self, level: Int, named: Int) -> Text {
  outer = if @rng.chance(0.05) { named } else { level - 1 }
  @with_arguments("tail_call", @rng.between(1, level), outer)
}

fn Writer.with_arguments(edit self, instruction: Str, level: Int, named: Int) -> Text {
  twin = @rng.below(twins)
  var text = ""
  for _ in 0..=twin {
    outer = @visible_level(named)
    text += match @rng.below(4) {
      0 => "routine r{min(outer + 1, deepest)} | "
      1 => "reference {outer} 0 | "
      else => "{@push_number()} | "
    }
  }

  "{text} {instruction} p{level}_{twin}"
}

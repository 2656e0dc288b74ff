// The processor's state, and what's always true of it. Its parts in processor/ do the work.
//
// All frames keep their words on one stack. A frame's variables come first, starting with its
// parameters, and the operands that it's working on lie above them. Its arrays are elsewhere.
//
// Where a word is often moved, an integer has its own arm, since the host stalls if it copies a
// whole word that was just written in parts.

import ./array_stack {
  ArrayStack, Bounds, Descriptor, element_count, element_place, is_within, row_major, total_words,
  words_for,
}
import ./cycles { Cycles }
import ./frames { Call, FrameStack, Level, Mark, Purpose, loaded_only_what_differs }
import ./instructions { Instruction, Opcode, is_procedure, is_runnable }
import ./traps { Status, Trap }
import ./word { Link, Word }

part processor/run, processor/execute, processor/counting, processor/terms
part processor/operands, processor/variables, processor/links, processor/calls, processor/arrays

// The size of the machine's memory. The host's memory is only taken as the stack grows.
pub data Limits { words: u32 = 1 << 24, frames: u32 = 1 << 22 }

pub type Processor {
  pub readonly instructions: List<Instruction>,
  pub readonly limits: Limits,
  pub readonly stack: FrameStack,
  pub readonly words: List<Word>,
  pub readonly arrays: ArrayStack,
  // The position of the instruction that runs next, or of the one that halted or trapped.
  pub readonly position: Int = 1,
  pub readonly status: Status = :ready,
  pub readonly results: List<Int> = [],
  counted: Tally = Tally {},
}
  claim is_runnable(@instructions) and 0 <= @position < @instructions.size
  claim @words.size + @arrays.word_count <= @limits.words and @stack.frames.size <= @limits.frames

  // Each frame's variables are on the stack, and no two frames share one.
  claim every frame in @stack.frames { frame.call.start <= frame.call.end <= @words.size }
  claim every later in 0..@stack.frames.size {
    every earlier in 0..later {
      @stack.frames[earlier].call.end <= @stack.frames[later].call.start
    }
  }

  // Each frame has an instruction to return to.
  claim every frame in @stack.frames {
    frame.call.procedure < @instructions.size and frame.call.called_from + 1 < @instructions.size
  }

  // Each array belongs to one frame.
  claim @stack.frames[0].call.first_array == 0
  claim every frame in @stack.frames { frame.call.first_array <= @arrays.descriptors.size }
  claim every later in 0..@stack.frames.size {
    every earlier in 0..later {
      @stack.frames[earlier].call.first_array <= @stack.frames[later].call.first_array
    }
  }

  claim every word in @words {
    is_valid(word, @instructions, @stack, @words, @arrays.descriptors)
  }
  claim every word in @arrays.elements {
    not word.is_reference_or_routine()
      and is_valid(word, @instructions, @stack, [], @arrays.descriptors)
  }

// A link's target is in the code or, for as long as its frame lasts, is a variable of that frame
// that isn't indirect, or one of its arrays. A procedure's frame is one level out from it, and a
// routine has no parameters.
spec fn is_valid(
  word: Word,
  instructions: [Instruction],
  stack: FrameStack,
  words: [Word],
  arrays: [Descriptor],
) -> Bool {
  match word {
    :unset | :integer(_) => true
    :label(link) => link.target < instructions.size
    :reference(link) => link.frame.serial <= stack.calls
      and if stack.has(link.frame) {
        call = stack.frames[link.frame.position].call
        place = call.start + link.target
        place < call.end
          and if words.get(place) is some(held) { not held.is_reference_or_routine() }
      }
    :procedure(link) | :routine(link) => is_procedure(link.target, instructions)
      and (word is :procedure(_) or instructions[link.target].count == 0)
      and link.frame.serial <= stack.calls
      and if stack.has(link.frame) {
        stack.frames[link.frame.position].level + 1 == instructions[link.target].level
      }
    :array(link) | :element(link, _) => link.frame.serial <= stack.calls
      and if stack.has(link.frame) {
        array = stack.frames[link.frame.position].call.first_array + link.target
        array < arrays.size
          and (if stack.frames.get(link.frame.position + 1) is some(next) {
            array < next.call.first_array
          })
          and if word is :element(_, place) { place < arrays[array].size }
      }
  }
}

pub spec fn Processor.accepts(self, word: Word) -> Bool {
  is_valid(word, @instructions, @stack, @words, @arrays.descriptors)
}

spec fn Processor.has_next(self) -> Bool { @position + 1 < @instructions.size }

// The first instruction has to be the main program's `begin`, and the limits have to leave room
// for its frame.
pub fn Processor.new(
  take instructions: List<Instruction>,
  arguments: [Int],
  limits: Limits,
) -> Processor {
  proved require is_runnable(instructions)
  proved require limits.frames > 0 and arguments.size + instructions[0].locals <= limits.words

  var words = arguments.map(number => Word.integer(number))
  words.grow_by(instructions[0].locals, :unset)
  call = Call { start: 0, end: u32(words.size), procedure: 0, called_from: 0 }
  Processor { instructions, limits, stack: FrameStack.new(call), words, arrays: ArrayStack.new() }
}

// A processor that addresses variables by nesting level and offset. A bank of scope registers
// points to the visible frame at each level. README.md has the instruction set.

pub module

import ./instructions
import ./processor { Processor }

pub type Defect = instructions.Defect
pub type InvalidCode = instructions.InvalidCode
pub type Limits = processor.Limits
pub type Status = processor.Status
pub type Trap = processor.Trap

// Says why the main program can't be given its frame.
pub type CannotStart = wrong_argument_count | out_of_memory

CannotStart is Shown {
  fn text(self) -> Text {
    match self {
      :wrong_argument_count => "the main program needs one argument for each of its parameters"
      :out_of_memory => "the main program's frame doesn't fit in Limits.words and Limits.frames"
    }
  }
}

pub type Machine { processor: Processor, addresses: List<u32> }

// Loads a program, and stops before its first instruction.
pub fn Machine.new(code: [u8], arguments: [Int] = [], limits: Limits = Limits {}) -> Machine
    fails InvalidCode | CannotStart {
  instructions.Program { instructions: program, addresses } = instructions.decode(code)
  header = program[0]
  if arguments.size != header.count { fail CannotStart.wrong_argument_count }
  if limits.frames == 0 or arguments.size + header.words > limits.words {
    fail CannotStart.out_of_memory
  }

  Machine { processor: Processor.new(program, arguments, limits), addresses }
}

// Runs until the program halts or traps, which is final. If it has done neither after
// `max_instructions`, the status is `ready` and another call carries on.
pub fn Machine.run(edit self, max_instructions: Size) -> Status {
  @processor.run(max_instructions)
  @processor.status
}

// The address of the instruction that runs next, or of the one that halted or trapped.
pub fn Machine.address(self) -> Int { @addresses[@processor.position] }

// The integers that the program has output so far.
pub fn Machine.results(self) -> [Int] { @processor.results }

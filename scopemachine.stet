// A processor that addresses variables by nesting level and offset. A bank of scope registers
// points to the visible frame at each level. README.md has the instruction set.

pub module

// No code, arguments or limits can crash or hang the program that uses this.
must not panic
must terminate

import ./array_stack
import ./cycles
import ./instructions
import ./processor { Processor }
import ./traps
import ./word { Link, Word }

pub type Bounds = array_stack.Bounds
pub type Count = cycles.Count
pub type Cycles = cycles.Cycles
pub type Defect = instructions.Defect
pub type InvalidCode = instructions.InvalidCode
pub type Limits = processor.Limits
pub type Status = traps.Status
pub type Trap = traps.Trap

// Says why the main program can't be given its frame.
pub type CannotStart = wrong_argument_count | out_of_memory

CannotStart is Shown {
  fn text(self) -> Text {
    match self {
      :wrong_argument_count => "the main program needs one argument for each of its parameters"
      :out_of_memory => "the main program's frame doesn't fit in Limits.words and Limits.frames"
    }
  }
}

// An address in the code, and the serial of the frame that it belongs with, which may have ended.
pub data Destination { address: Int, frame: Int }

// A frame's serial, and an offset in it.
pub data Variable { frame: Int, offset: Int }

// A frame's serial, and a place in its list of arrays.
pub data ArrayId { frame: Int, place: Int }

// An array, and a place in its list of elements.
pub data Element { array: ArrayId, place: Int }

// What a variable or an element holds.
pub type Value =
  | unset
  | integer(Int)
  | procedure(Destination)
  | label(Destination)
  | reference(Variable)
  | routine(Destination)
  | array(ArrayId)
  | element(Element)  // This is a reference to the element.

// A copy of one array. Along its elements, the last subscript varies fastest.
pub data Array { bounds: List<Bounds>, elements: List<Value> }

// Other packages can't print a record by its parts if it holds a list, as this and Frame do.
Array is Shown {
  fn text(self) -> Text { "Array \{ bounds: {@bounds}, elements: {@elements} }" }
}

// A copy of one frame. The main program's serial is 0, and the others count up in the order that
// the frames were entered. `enclosing` is a serial, and `procedure` is the address of a `begin`.
pub data Frame {
  serial: Int,
  level: Int,
  enclosing: Int?,
  procedure: Int,
  variables: List<Value>,
  arrays: List<Array> = [],  // These are in the order that they were made.
}

Frame is Shown {
  fn text(self) -> Text {
    enclosing = if @enclosing is some(serial) { "some({serial})" } else { "none" }
    "Frame \{ serial: {@serial}, level: {@level}, enclosing: {enclosing}, "
      + "procedure: {@procedure}, variables: {@variables}, arrays: {@arrays} }"
  }
}

// A `Frame` without its variables and arrays.
pub data Outline { serial: Int, level: Int, enclosing: Int?, procedure: Int }

pub type Machine { processor: Processor, addresses: List<u32> }
  claim @processor.counts_fit() and @addresses.size == @processor.instructions.size

// Loads a program, and stops before its first instruction.
pub fn Machine.new(code: [u8], arguments: [Int] = [], limits: Limits = Limits {}) -> Machine
    fails InvalidCode | CannotStart {
  spec variable_count = arguments.size + (code.le16(3) else 0)

  // Valid code starts exactly when it has all its arguments, and there's room for its variables.
  claim (fails InvalidCode) == (instructions.decode(code) fails)
  claim if not (fails InvalidCode) {
    if code[2] != arguments.size {
      fails CannotStart.wrong_argument_count
    } else if variable_count > limits.words or limits.frames < 1 {
      fails CannotStart.out_of_memory
    } else {
      succeeds
    }
  }

  // It's ready to run that code from the top, within those limits.
  claim if succeeds {
    started = result.processor
    started.instructions == instructions.decode(code).instructions
      and started.limits == limits
      and started.status is :ready
      and started.position == 1
  }

  // The main program's first variables are its arguments, in order, and the rest are unset.
  claim if succeeds {
    result.processor.stack.frames is [main]
      and main.call.start == 0
      and main.call.end == variable_count == result.processor.words.size
      and every offset, word in result.processor.words {
        word == if arguments.get(offset) is some(number) { :integer(number) } else { :unset }
      }
  }

  instructions.Program { instructions: program, addresses } = instructions.decode(code)
  header = program[0]
  if arguments.size != header.count { fail CannotStart.wrong_argument_count }
  if limits.frames == 0 or arguments.size + header.locals > limits.words {
    fail CannotStart.out_of_memory
  }

  Machine { processor: Processor.new(program, arguments, limits), addresses }
}

// Runs until the program halts or traps, which is final. If it has done neither after
// `max_instructions`, or once this run has used `max_cycles` memory cycles or more, the status is
// `ready` and another call carries on. An instruction that has started is always finished.
pub fn Machine.run(edit self, max_instructions: Size, max_cycles: Size? = none) -> Status {
  // This is one call of `Processor.run`, so that function's claims hold here.
  claim result == @processor.status and Processor.run.calls.size == 1
  claim before Processor.run(running, instructions_allowed, cycles_allowed) {
    running == old @processor
      and instructions_allowed == max_instructions
      and cycles_allowed == max_cycles
  }

  claim last Processor.run(ran, _, _) returned _ and ran == @processor

  @processor.run(max_instructions, max_cycles)
  @processor.status
}

// The address of the instruction that runs next, or of the one that halted or trapped.
pub fn Machine.address(self) -> Int { @addresses[@processor.position] }

// The integers that the program has output so far.
pub fn Machine.results(self) -> [Int] { @processor.results }

pub fn Machine.cycles(self) -> Cycles { @processor.cycles() }

// Every frame that hasn't ended, from the main program's to the running one. Each called the next.
pub fn Machine.call_chain(self) -> List<Frame> {
  claim result.size == @processor.stack.frames.size
  claim every position, frame in result { @is_copy(frame, position) }

  List.filled_by(@processor.stack.frames.size, position => @frame_at(position))
}

// The frames that the scope registers point to, from level 0 to the running one. Each encloses the
// next.
pub fn Machine.scope_chain(self) -> List<Frame> {
  claim result.size > 0 and result.last()?.serial == @processor.stack.running().serial
  claim every level, frame in result {
    @is_copy(frame, @processor.stack.registers[level].frame)
      and frame.level == level
      and frame.enclosing == if level == 0 { none } else { result[level - 1].serial }
  }

  stack = @processor.stack
  stack.registers[..=stack.level].map(register => @frame_at(register.frame))
}

// The frames of `call_chain`, in a time that depends only on how many there are.
pub fn Machine.call_outline(self) -> List<Outline> {
  claim are_outlines(result, @call_chain())

  List.filled_by(@processor.stack.frames.size, position => @outline_at(position))
}

// The frames of `scope_chain`, in a time that depends only on how many there are.
pub fn Machine.scope_outline(self) -> List<Outline> {
  claim are_outlines(result, @scope_chain())

  stack = @processor.stack
  stack.registers[..=stack.level].map(register => @outline_at(register.frame))
}

fn Machine.outline_at(self, position: Int) -> Outline {
  proved require 0 <= position < @processor.stack.frames.size

  marks = @processor.stack.frames
  mark = marks[position]
  Outline {
    serial: mark.serial,
    level: mark.level,
    enclosing: if position == 0 { none } else { marks[mark.enclosing].serial },
    procedure: @addresses[mark.call.procedure],
  }
}

fn Machine.frame_at(self, position: Int) -> Frame {
  proved require 0 <= position < @processor.stack.frames.size
  claim @is_copy(result, position)

  Outline { serial, level, enclosing, procedure } = @outline_at(position)
  mark = @processor.stack.frames[position]
  array_count = @processor.arrays_end(position) - mark.call.first_array
  Frame {
    serial,
    level,
    enclosing,
    procedure,
    variables: @processor.words[mark.call.start..mark.call.end].map(word => @value_of(word)),
    arrays: List.filled_by(array_count, place => @array_at(mark.call.first_array + place)),
  }
}

fn Machine.array_at(self, position: Int) -> Array {
  proved require 0 <= position < @processor.arrays.descriptors.size
  claim @is_array_copy(result, position)

  Array {
    bounds: copy @processor.arrays.bounds_of(position),
    elements: @processor.arrays.elements_of(position).map(word => @value_of(word)),
  }
}

fn Machine.value_of(self, word: Word) -> Value {
  proved require @processor.accepts(word)

  match word {
    :unset => :unset
    :integer(number) => :integer(number)
    :procedure(link) => :procedure(@destination_of(link))
    :label(link) => :label(@destination_of(link))
    :reference(link) => :reference(Variable { frame: link.frame.serial, offset: link.target })
    :routine(link) => :routine(@destination_of(link))
    :array(link) => :array(array_id_of(link))
    :element(link, place) => :element(Element { array: array_id_of(link), place })
  }
}

fn array_id_of(link: Link) -> ArrayId { ArrayId { frame: link.frame.serial, place: link.target } }

fn Machine.destination_of(self, link: Link) -> Destination {
  proved require link.target < @addresses.size

  Destination { address: @addresses[link.target], frame: link.frame.serial }
}

// A report has the place of the frame at `position` in its chain, its procedure, its integers and
// its arrays.
spec fn Machine.is_copy(self, report: Frame, position: Int) -> Bool {
  marks = @processor.stack.frames
  marks.get(position) is some(mark)
    and report.serial == mark.serial
    and report.level == mark.level
    and report.enclosing == (if mark.level == 0 { none } else { marks[mark.enclosing].serial })
    and report.procedure == @addresses[mark.call.procedure]
    and shows(report.variables, @processor.words[mark.call.start..mark.call.end])
    and report.arrays.size == @processor.array_count(position)
    and every place, array in report.arrays { @is_array_copy(array, mark.call.first_array + place) }
}

spec fn are_outlines(outlines: [Outline], chain: [Frame]) -> Bool {
  outlines.size == chain.size and every place, outline in outlines {
    frame = chain[place]
    outline.serial == frame.serial
      and outline.level == frame.level
      and outline.enclosing == frame.enclosing
      and outline.procedure == frame.procedure
  }
}

spec fn Machine.is_array_copy(self, report: Array, position: Int) -> Bool {
  report.bounds == @processor.arrays.shape(position)
    and shows(report.elements, @processor.arrays.contents(position))
}

spec fn shows(values: [Value], words: [Word]) -> Bool {
  values.size == words.size and every place, value in values {
    match words[place] {
      :unset => value is :unset
      :integer(number) => value == :integer(number)
      else => value is not :unset | :integer(_)
    }
  }
}

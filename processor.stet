// Carries out instructions.
//
// All frames keep their words on one stack. A frame's variables come first, starting with its
// parameters, and the operands that it's working on lie above them. Its arrays are elsewhere.
//
// Where a word is often moved, an integer has its own arm, since the host stalls if it copies a
// whole word that was just written in parts.

import ./array_stack {
  ArrayStack, Bounds, Descriptor, element_count, element_place, is_within, row_major, total_words,
  words_for,
}
import ./cycles { Cycles }
import ./frames { Call, FrameStack, Level, Mark, Purpose, loaded_only_what_differs }
import ./instructions { Instruction, Opcode, is_procedure, is_runnable }
import ./traps { Status, Trap }
import ./word { Link, Word }

part processor/operands, processor/variables, processor/links, processor/calls, processor/arrays
part processor/terms

data Halt {}

// The size of the machine's memory. The host's memory is only taken as the stack grows.
pub data Limits { words: u32 = 1 << 24, frames: u32 = 1 << 22 }

// No instruction starts once the instructions and the memory cycles add up to this, so that no
// count can overflow. That takes years.
pub const work_limit = 1 << 60

// More than any instruction does. The most is an `array` or a `copy` that fills the largest memory.
pub const max_instruction_work = 1 << 33

// A Count without its upper limit, which would slow the run loop to test.
type Counter = Int where it >= 0

// The cycles that the frame stack doesn't count.
data Tally {
  instructions: Counter = 0,
  variable_reads: Counter = 0,
  variable_writes: Counter = 0,
  mark_reads: Counter = 0,
}

pub type Processor {
  pub readonly instructions: List<Instruction>,
  pub readonly limits: Limits,
  pub readonly stack: FrameStack,
  pub readonly words: List<Word>,
  pub readonly arrays: ArrayStack,
  // The position of the instruction that runs next, or of the one that halted or trapped.
  pub readonly position: Int = 1,
  pub readonly status: Status = :ready,
  pub readonly results: List<Int> = [],
  counted: Tally = Tally {},
}
  claim is_runnable(@instructions) and 0 <= @position < @instructions.size
  claim @words.size + @arrays.word_count <= @limits.words and @stack.frames.size <= @limits.frames

  // Each frame's variables are on the stack, and no two frames share one.
  claim every frame in @stack.frames { frame.call.start <= frame.call.end <= @words.size }
  claim every later in 0..@stack.frames.size {
    every earlier in 0..later {
      @stack.frames[earlier].call.end <= @stack.frames[later].call.start
    }
  }

  // Each frame has an instruction to return to.
  claim every frame in @stack.frames {
    frame.call.procedure < @instructions.size and frame.call.called_from + 1 < @instructions.size
  }

  // Each array belongs to one frame.
  claim @stack.frames[0].call.first_array == 0
  claim every frame in @stack.frames { frame.call.first_array <= @arrays.descriptors.size }
  claim every later in 0..@stack.frames.size {
    every earlier in 0..later {
      @stack.frames[earlier].call.first_array <= @stack.frames[later].call.first_array
    }
  }

  claim every word in @words {
    is_valid(word, @instructions, @stack, @words, @arrays.descriptors)
  }
  claim every word in @arrays.elements {
    not word.is_reference_or_routine()
      and is_valid(word, @instructions, @stack, [], @arrays.descriptors)
  }

// A link's target is in the code or, for as long as its frame lasts, is a variable of that frame
// that isn't indirect, or one of its arrays. A procedure's frame is one level out from it, and a
// routine has no parameters.
spec fn is_valid(
  word: Word,
  instructions: [Instruction],
  stack: FrameStack,
  words: [Word],
  arrays: [Descriptor],
) -> Bool {
  match word {
    :unset | :integer(_) => true
    :label(link) => link.target < instructions.size
    :reference(link) => link.frame.serial <= stack.calls
      and if stack.has(link.frame) {
        call = stack.frames[link.frame.position].call
        place = call.start + link.target
        place < call.end
          and if words.get(place) is some(held) { not held.is_reference_or_routine() }
      }
    :procedure(link) | :routine(link) => is_procedure(link.target, instructions)
      and (word is :procedure(_) or instructions[link.target].count == 0)
      and link.frame.serial <= stack.calls
      and if stack.has(link.frame) {
        stack.frames[link.frame.position].level + 1 == instructions[link.target].level
      }
    :array(link) | :element(link, _) => link.frame.serial <= stack.calls
      and if stack.has(link.frame) {
        array = stack.frames[link.frame.position].call.first_array + link.target
        array < arrays.size
          and (if stack.frames.get(link.frame.position + 1) is some(next) {
            array < next.call.first_array
          })
          and if word is :element(_, place) { place < arrays[array].size }
      }
  }
}

// The instructions plus the memory cycles.
spec fn Processor.work(self) -> Int {
  @counted.instructions
    + @counted.variable_reads
    + @counted.variable_writes
    + @counted.mark_reads
    + @stack.register_loads
}

pub spec fn Processor.counts_fit(self) -> Bool { @counts_fit_after(0) }

// For a helper that may count some cycles of its own, and then call another that counts.
spec fn Processor.counts_fit_after(self, cycles: Int) -> Bool {
  @work() + cycles < work_limit + max_instruction_work
}

pub spec fn Processor.accepts(self, word: Word) -> Bool {
  is_valid(word, @instructions, @stack, @words, @arrays.descriptors)
}

spec fn Processor.has_next(self) -> Bool { @position + 1 < @instructions.size }

// The first instruction has to be the main program's `begin`, and the limits have to leave room
// for its frame.
pub fn Processor.new(
  take instructions: List<Instruction>,
  arguments: [Int],
  limits: Limits,
) -> Processor {
  proved require is_runnable(instructions)
  proved require limits.frames > 0 and arguments.size + instructions[0].locals <= limits.words

  var words = arguments.map(number => Word.integer(number))
  words.grow_by(instructions[0].locals, :unset)
  call = Call { start: 0, end: u32(words.size), procedure: 0, called_from: 0 }
  Processor { instructions, limits, stack: FrameStack.new(call), words, arrays: ArrayStack.new() }
}

pub fn Processor.cycles(self) -> Cycles {
  proved require @counts_fit()
  claim result.instructions == @counted.instructions
    and result.instructions + result.memory() == @work()
  claim result.register_loads == @stack.register_loads

  // A register is loaded from its frame's mark, unless the frame is the one that's being entered.
  Cycles {
    instructions: @counted.instructions,
    register_loads: @stack.register_loads,
    variable_reads: @counted.variable_reads,
    variable_writes: @counted.variable_writes,
    mark_reads: @counted.mark_reads + @stack.register_loads - @stack.calls,
    mark_writes: @stack.calls,
  }
}

pub fn Processor.run(edit self, max_instructions: Size, max_cycles: Size? = none) {
  proved require @counts_fit()
  claim terminates
  claim @counts_fit() and @instructions == old @instructions and @limits == old @limits
  claim 0 <= @counted.instructions - old @counted.instructions <= max_instructions
  claim @counted.instructions == old @counted.instructions + Processor.execute.calls.size

  // It doesn't stop early, and a halt or a trap is final.
  claim if @status is :ready {
    @counted.instructions == old @counted.instructions + max_instructions
      or @has_used(max_cycles, old self)
  }

  claim @status == old @status
    or Processor.execute failed _
    or (@status == :trapped(:out_of_cycles) and @work() >= work_limit)

  claim if old @status is not :ready { self == old self }

  // No instruction starts once the cycles are used up, so only the last one can pass them.
  claim before Processor.execute(now, _) { not now.has_used(max_cycles, old self) }
  claim if max_cycles == 0 { self == old self }

  // Each instruction starts where the last one left off, and nothing else changes the memory.
  claim before Processor.execute(now, _) {
    now.status is :ready and now.follows_on(old self, now.position)
  }

  claim @follows_on(old self, @position)

  cycles_before = @cycles().memory()
  var left = max_instructions
  while left > 0 and @status is :ready {
    invariant @counts_fit() and @follows_on(old self, @position)
    invariant if @status is :ready {
      @counted.instructions + left == old @counted.instructions + max_instructions
    }

    cycles = @cycles()
    cycles_left = max_cycles.map(allowed => allowed - (cycles.memory() - cycles_before))
    if cycles_left is some(count) and count <= 0 { return }

    room = work_limit - cycles.instructions - cycles.memory()
    if room <= 0 {
      @status = :trapped(:out_of_cycles)
      return
    }

    // Only the last of these can reach the limit or the allowance, so none of them has to test it.
    batch = min(left, min(room, cycles_left else room).ceil_div(max_instruction_work))
    @run_batch(batch)
    left -= batch
  }
}

inline fn Processor.run_batch(edit self, size: Size) {
  proved require @work() + (size - 1) * max_instruction_work < work_limit
  claim @counts_fit()
  claim 0 <= @counted.instructions - old @counted.instructions <= size
  claim if @status is :ready { @counted.instructions == old @counted.instructions + size }
  claim @counted.instructions == old @counted.instructions + Processor.execute.calls.size

  // These are locals so that they stay in the host's registers.
  var left = size, next = @position
  while left > 0 {
    // Running never leaves the code. The instructions themselves aren't counted until the end.
    invariant 0 <= next < @instructions.size
    invariant @work() <= (old self).work() + (size - left) * (max_instruction_work - 1)

    // This follows from the above, but without it `stet add` warns of each `mark_reads += 1`.
    invariant @counted.mark_reads < work_limit + max_instruction_work

    left -= 1
    @position = next
    next = @execute(@instructions[next]) catch stop {
      @status = match stop {
        Halt(_) => :halted
        Trap(trap) => :trapped(trap)
      }

      break
    }
  }

  if @status is :ready { @position = next }
  @counted.instructions += size - left
}

// Returns the position of the instruction to run next, as do the helpers below that may call,
// return or jump.
inline fn Processor.execute(edit self, instruction: Instruction) -> Int fails Halt | Trap {
  spec was = old self
  spec opcode = instruction.opcode
  spec target = instruction.operand

  proved require instruction == @instructions[@position] and @work() < work_limit
  claim if succeeds { 0 <= result < @instructions.size }
  claim @work() < was.work() + max_instruction_work
  claim (fails Halt) == (opcode is :halt)

  // A direct call runs inside the frame that's visible one level out from its procedure.
  claim if opcode is :call {
    level = was.instructions[target].level - 1
    succeeds == (level <= was.stack.level and was.can_enter(target, was.words.size))
      and if succeeds {
        @has_called(target, was, :call, result)
          and @enclosing_serial() == was.stack.seen_at(level).serial
          and @has_variables_from(was.words)
      }
  }

  // A tail call runs inside the frame that a direct call would, but in the running frame's place.
  claim if opcode is :tail_call and succeeds {
    header = was.instructions[target]
    ended = was.stack.running().call
    call = @stack.running().call
    @callers() == was.callers()
      and @stack.running().serial > was.stack.calls
      and @enclosing_serial() == was.stack.seen_at(header.level - 1).serial
      and call.procedure == target
      and call.called_from == ended.called_from
      and call.purpose == ended.purpose
      and @has_variables_from(was.words[..ended.start] + was.words[was.words.size - header.count..])
      and result == target + 1
  }

  // It needs no frame, and only the callers' words and its own variables, however many tail calls
  // came before it. It never runs a procedure inside the frame that it ends.
  claim if opcode is :tail_call {
    header = was.instructions[target]
    variables = header.count + header.locals
    if was.stack.frames.size == 1 {
      fails Trap.no_caller
    } else if header.level - 1 > was.stack.level {
      fails Trap.no_such_level
    } else if was.words.size - was.stack.running().call.end < header.count {
      fails Trap.missing_operand
    } else if was.callers_words() + variables > was.limits.words {
      fails Trap.out_of_words
    } else if header.level - 1 == was.stack.running().level {
      fails Trap.frame_ended
    } else {
      succeeds
        and @words.size + @arrays.word_count == was.callers_words() + variables
        and @work() == was.work() + 2 + variables
    }
  }

  claim if opcode is :tail_call and fails { @has_memory_of(was) and @work() == was.work() }

  // Whatever runs above a caller that's waiting, it keeps its operands and its share of the memory,
  // and is still owed the same answer at the same place.
  claim every position in 1..min(@stack.frames.size, was.stack.frames.size) {
    before = was.stack.frames[position].call
    after = @stack.frames[position].call
    @stack.frames[position - 1] == was.stack.frames[position - 1]
      and after.called_from == before.called_from
      and after.purpose == before.purpose
      and after.start == before.start
      and after.first_array == before.first_array
      and every place in was.stack.frames[position - 1].call.end..before.start {
        @words[place] == was.words[place]
      }
  }

  // A new procedure, routine or label is tied to a frame that's visible where it's created.
  claim if opcode is :procedure | :routine | :label {
    level = if opcode is :label { instruction.level } else { was.instructions[target].level - 1 }
    succeeds == (level <= was.stack.level and was.words.size < was.max_height())
      and if succeeds {
        (opcode, @top()) is (:procedure, some(:procedure(link)))
            | (:routine, some(:routine(link)))
            | (:label, some(:label(link)))
          and @words[..@words.size - 1] == was.words
          and link.target == target
          and @stack.has(link.frame)
          and link.frame.serial == was.stack.seen_at(level).serial
      }
  }

  // A passed procedure runs inside the frame that it's tied to, or traps if that has ended.
  claim if opcode is :apply {
    if was.top() is some(:procedure(link)) {
      (fails Trap.frame_ended) == not was.stack.has(link.frame)
        and succeeds
          == (was.stack.has(link.frame)
            and was.instructions[link.target].count == instruction.count
            and was.can_enter(link.target, was.words.size - 1))
        and if succeeds {
          @has_called(link.target, was, :call, result)
            and @enclosing_serial() == link.frame.serial
            and @has_variables_from(was.words[..was.words.size - 1])
        }
    } else {
      fails
    }
  }

  // An outward jump resumes in its label's frame, or traps if that has ended.
  claim if opcode is :go_to {
    if was.top() is some(:label(link)) {
      if was.stack.has(link.frame) {
        succeeds
          and result == link.target
          and @stack.frames.is_prefix_of(was.stack.frames)
          and @stack.running().serial == link.frame.serial
          and @words == was.words[..@stack.running().call.end]
      } else {
        fails Trap.frame_ended
      }
    } else {
      fails
    }
  }

  // A return ends one frame, and resumes its caller just after the call, with the answer on top.
  claim if opcode is :leave and was.stack.running().call.purpose is :call {
    call = was.stack.running().call
    if was.stack.frames.size > 1 and was.top() is some(answer) {
      succeeds
        and result == call.called_from + 1
        and @stack.frames == was.callers()
        and @words == was.words[..call.start] + [answer]
    } else {
      fails
    }
  }

  // A routine's return resumes the read or the write that called it. If its answer is another
  // routine, that one takes its place.
  claim if opcode is :leave and was.stack.running().call.purpose is not :call and succeeds {
    call = was.stack.running().call
    was.top() is some(answer)
      and if answer is :routine(link) {
        @callers() == was.callers()
          and @enclosing_serial() == link.frame.serial
          and @stack.running().call.called_from == call.called_from
          and @stack.running().call.purpose == call.purpose
          and @stack.running().call.procedure == link.target
          and @has_variables_from(was.words[..call.start])
          and result == link.target + 1
      } else {
        @stack.frames == was.callers()
          and result == call.called_from + 1
          and if call.purpose is :read {
            @words == was.words[..call.start] + [was.dereferenced(answer)]
          } else {
            @has_assigned(answer, was, call.start)
          }
      }
  }

  // An indirect answer traps exactly when its frame has ended, as the routine's own has by then.
  claim if opcode is :leave
      and was.stack.frames.size > 1
      and was.stack.running().call.purpose is not :call
      and was.top() is some(:routine(link) | :reference(link) | :element(link, _)) {
    (fails Trap.frame_ended)
      == (not was.stack.has(link.frame) or link.frame.serial == was.stack.running().serial)
  }

  // Every read or write of a routine calls it, inside the frame that it's tied to.
  claim if was.accessed(instruction) is some(:routine(link)) {
    height = was.height_after_access(opcode)
    (fails Trap.frame_ended) == not was.stack.has(link.frame)
      and succeeds == (was.stack.has(link.frame) and was.can_enter(link.target, height))
      and if succeeds {
        @has_called(link.target, was, if opcode is :load | :read { :read } else { :write }, result)
          and @enclosing_serial() == link.frame.serial
          and @has_variables_from(was.words[..height])
      }
  }

  // No answer is ever kept in a routine's place, and a reference is never replaced either.
  claim every frame in @stack.frames {
    every place in frame.call.start..frame.call.end {
      if frame.serial <= was.stack.calls
          and was.words.get(place) is some(held)
          and held.is_reference_or_routine() {
        @words[place] == was.words[place]
      }
    }
  }

  // Nothing else starts or ends a frame.
  claim opcode is :call | :tail_call | :apply | :go_to | :leave
    or was.accessed(instruction) is some(:routine(_))
    or @stack == was.stack

  // Only the registers that differ are loaded, unless this is a return and a call in one.
  claim (opcode is :leave
      and was.top() is some(:routine(_))
      and was.stack.running().call.purpose is not :call)
    or loaded_only_what_differs(was.stack, @stack)

  // Then it's just one of each, and their own claims say the same.
  claim FrameStack.unwind_to.calls.size <= 1 and FrameStack.enter.calls.size <= 1

  // A frame is either as it was, or has a serial that none has had, so one that has ended stays so.
  claim @stack.calls >= was.stack.calls and every position, frame in @stack.frames {
    frame.serial > was.stack.calls or was.stack.frames.get(position) == frame
  }

  // Any other read pushes the value as it is.
  claim if opcode is :load | :read and succeeds {
    was.accessed(instruction) is some(word)
      and if word is not :routine(_) {
        @words == was.words[..was.height_after_access(opcode)] + [was.dereferenced(word)]
      }
  }

  // Unless it calls a routine, a read or a write succeeds exactly when it's valid.
  claim if was.accessed(instruction) is some(word) and word is not :routine(_) {
    height = was.height_after_access(opcode)
    succeeds
      == if opcode is :load | :read {
        was.dereferenced(word) is not :unset and height < was.max_height()
      } else {
        (if word is :reference(link) | :element(link, _) {
          was.stack.has(link.frame)
        } else {
          opcode is :store
        })
          and height > was.stack.running().call.end
          and not was.words[height - 1].is_reference_or_routine()
      }
  }

  // `reference` chooses the variable that `load` would.
  claim if opcode is :reference {
    if was.named_place(instruction) is some(place) and was.words.size < was.max_height() {
      succeeds and @has_referred_to(place, was.words)
    } else {
      fails
    }
  }

  // `index` moves along the variables of one frame, and never leaves them.
  claim if opcode is :index {
    if was.indexed_place() is some(place) {
      succeeds and @has_referred_to(place, was.words[..was.words.size - 2])
    } else {
      fails
    }
  }

  // A plain variable takes one memory cycle at any depth, and a store changes no other.
  claim if opcode is :load | :store and succeeds {
    was.named_place(instruction) is some(place)
      and if not was.words[place].is_reference_or_routine() {
        @work() == was.work() + 1
          and if opcode is :store {
            was.top() is some(value)
              and @words == was.words[..was.words.size - 1].with_item_at(place, value)
          }
      }
  }

  // A write through a reference changes only the variable or the element that it leads to.
  claim if opcode is :store | :write
      and was.accessed(instruction) is some(word)
      and word is :reference(_) | :element(_, _) {
    fails or @has_assigned(word, was, was.height_after_access(opcode))
  }

  // A reference traps exactly when its frame has ended, so it never reaches a newer one's variable.
  claim if was.accessed(instruction) is some(:reference(link) | :element(link, _)) {
    (fails Trap.frame_ended) == not was.stack.has(link.frame)
  }

  // Nothing else changes a variable. The claims above cover a jump, a return and a tail call.
  claim opcode is :store | :write | :go_to | :leave | :tail_call
    or was.words[..was.stack.running().call.end].is_prefix_of(@words)

  // Nor does an instruction that traps.
  claim if fails { was.words[..@stack.running().call.end].is_prefix_of(@words) }

  // Each integer that's output is added to the results, and none is ever lost.
  claim if opcode is :output and was.top() is some(:integer(number)) {
    succeeds and @results == was.results + [number]
  } else {
    @results == was.results
  }

  // However a procedure, a routine or a label is passed around, it's never tied to another frame.
  claim opcode is :procedure | :routine | :label or every word in @words {
    if word is :procedure(_) | :routine(_) | :label(_) { was.holds(word) }
  }

  claim every word in @arrays.elements { word is :unset or was.holds(word) }

  // Nor is an array, and only `element` makes a reference to an element. So `index` never does.
  claim every word in @words {
    if (word is :array(_) and opcode is not :array | :copy)
        or (word is :element(_, _) and opcode is not :element) {
      was.holds(word)
    }
  }

  // `array` makes an array of unset elements exactly when it fits, however many bits its size
  // takes.
  claim if opcode is :array {
    bounds = was.top_bounds(instruction.count)
    height = was.words.size - 2 * instruction.count
    if not was.has_integers(2 * instruction.count) {
      fails Trap.missing_operand or fails Trap.wrong_kind
    } else if height + words_for(bounds) >= was.max_height() {
      fails Trap.out_of_words
    } else {
      succeeds
        and @has_made(bounds, was, height)
        and @work() == was.work() + words_for(bounds)
        and every word in @arrays.contents(was.arrays.descriptors.size) { word is :unset }
    }
  }

  // The other three need an array, and trap exactly when its frame has ended.
  claim if opcode is :element | :bounds | :copy {
    if was.used_link(instruction) is some(link) {
      (fails Trap.frame_ended) == not was.stack.has(link.frame)
    } else {
      fails Trap.missing_operand or fails Trap.wrong_kind
    }
  }

  // Subscripts reach their own element or trap, and the cost depends only on how many there are.
  claim if opcode is :element
      and was.used_link(instruction) is some(link)
      and was.linked_array(link) is some(array) {
    bounds = was.arrays.shape(array)
    subscripts = was.integers(instruction.count)
    if bounds.size != instruction.count {
      fails Trap.wrong_dimensions
    } else if not is_within(subscripts, bounds) {
      fails Trap.out_of_bounds
    } else {
      succeeds
        and @top() is some(:element(_, place))
        and place == row_major(subscripts, bounds)
        and @words == was.words[..was.words.size - bounds.size - 1] + [:element(link, place)]
        and @work() == was.work() + 1 + 2 * bounds.size
    }
  }

  // `bounds` pushes the lower bound and then the upper.
  claim if opcode is :bounds and was.used_array(instruction) is some(array) {
    match was.arrays.shape(array).get(instruction.count - 1) {
      none => fails Trap.wrong_dimensions
      some(_) if was.words.size >= was.max_height() => fails Trap.out_of_words
      some(pair) => succeeds
        and @words == was.words[..was.words.size - 1] + [:integer(pair.lower), :integer(pair.upper)]
        and @work() == was.work() + 3
    }
  }

  // `copy` makes a new array with the same bounds and words, exactly when it fits.
  claim if opcode is :copy and was.used_array(instruction) is some(array) {
    bounds = was.arrays.shape(array)
    if was.words.size + words_for(bounds) > was.max_height() {
      fails Trap.out_of_words
    } else {
      succeeds
        and @has_made(bounds, was, was.words.size - 1)
        and @work() == was.work() + 1 + 2 * words_for(bounds)
        and @arrays.contents(was.arrays.descriptors.size) == was.arrays.contents(array)
    }
  }

  // A frame starts without arrays, gets one from each `array` or `copy`, and never loses any.
  claim every position, frame in @stack.frames {
    is_maker = opcode is :array | :copy and succeeds and position == @stack.frames.size - 1
    @array_count(position)
      == if frame.serial > was.stack.calls { 0 } else { was.array_count(position) + Int(is_maker) }
  }

  // An array keeps its bounds, and only a write through one of its references changes its elements.
  claim every array in 0..min(@arrays.descriptors.size, was.arrays.descriptors.size) {
    @arrays.shape(array) == was.arrays.shape(array)
      and (@arrays.contents(array) == was.arrays.contents(array)
        or (succeeds and was.written_array(instruction) == array))
  }

  match instruction.opcode {
    :halt => fail Halt {}
    :output => @results.push(@pop_integer())
    :push => @push(:integer(instruction.operand))
    :drop => _ = @pop()
    :duplicate => @duplicate()
    :add => @combine((a, b) => a.checked_add(b) else fail Trap.overflow)
    :subtract => @combine((a, b) => a.checked_sub(b) else fail Trap.overflow)
    :multiply => @combine((a, b) => a.checked_mul(b) else fail Trap.overflow)
    :divide => @combine(quotient)
    :remainder => @combine(remainder)
    :equal => @combine((a, b) => Int(a == b))
    :less => @combine((a, b) => Int(a < b))
    :jump => return instruction.operand
    :jump_if_zero => if @pop_integer() == 0 { return instruction.operand }
    :label => @push(:label(@link(instruction.level, instruction.operand)))
    :go_to => return @go_to()
    :load => return @load(@locate(instruction))
    :store => return @store(@locate(instruction))
    :reference => {
      place = @locate(instruction)
      @refer(place, @link(instruction.level, instruction.offset))
    }
    :index => @index()
    :read => return @read(@pop())
    :write => return @write(@pop())
    :begin => fail Trap.ran_past_end
    :call => return @call(instruction.operand)
    :tail_call => return @tail_call(instruction.operand)
    :leave => return @leave()
    :procedure => @push(:procedure(@close_over(instruction.operand)))
    :apply => return @apply(instruction.count)
    :routine => @push(:routine(@close_over(instruction.operand)))
    :array => @make_array(instruction.count)
    :element => @select_element(instruction.count)
    :bounds => @push_bounds(instruction.count)
    :copy => @copy_array()
  }

  @position + 1
}

// Carries out one instruction. Its claims are the machine's rules, under the headings that
// README.md lists them by, and terms.stet defines their terms.
//
// They stand here, and not on the helpers, so that they also cover which helper each opcode gets.
part of processor

data Halt {}

// Returns the position of the instruction to run next, as do the helpers that may call, return or
// jump.
inline fn Processor.execute(edit self, instruction: Instruction) -> Int fails Halt | Trap {
  spec was = old self
  spec opcode = instruction.opcode
  spec target = instruction.operand

  proved require instruction == @instructions[@position] and @work() < work_limit

  // Every instruction stays in the code and does a limited amount of work, and only `halt` halts.
  claim if succeeds { 0 <= result < @instructions.size }
  claim @work() < was.work() + max_instruction_work
  claim (fails Halt) == (opcode is :halt)

  // ---- Procedures and labels ----

  // A direct call runs inside the frame that's visible one level out from its procedure.
  claim if opcode is :call {
    level = was.instructions[target].level - 1
    succeeds == (level <= was.stack.level and was.can_enter(target, was.words.size))
      and if succeeds {
        @has_called(target, was, :call, result)
          and @enclosing_serial() == was.stack.seen_at(level).serial
          and @has_variables_from(was.words)
      }
  }

  // A new procedure, routine or label is tied to a frame that's visible where it's created.
  claim if opcode is :procedure | :routine | :label {
    level = if opcode is :label { instruction.level } else { was.instructions[target].level - 1 }
    succeeds == (level <= was.stack.level and was.words.size < was.max_height())
      and if succeeds {
        (opcode, @top()) is (:procedure, some(:procedure(link)))
            | (:routine, some(:routine(link)))
            | (:label, some(:label(link)))
          and @words[..@words.size - 1] == was.words
          and link.target == target
          and @stack.has(link.frame)
          and link.frame.serial == was.stack.seen_at(level).serial
      }
  }

  // However a procedure, a routine or a label is passed around, it's never tied to another frame.
  claim opcode is :procedure | :routine | :label or every word in @words {
    if word is :procedure(_) | :routine(_) | :label(_) { was.holds(word) }
  }

  // A passed procedure runs inside the frame that it's tied to, or traps if that has ended.
  claim if opcode is :apply {
    if was.top() is some(:procedure(link)) {
      (fails Trap.frame_ended) == not was.stack.has(link.frame)
        and succeeds
          == (was.stack.has(link.frame)
            and was.instructions[link.target].count == instruction.count
            and was.can_enter(link.target, was.words.size - 1))
        and if succeeds {
          @has_called(link.target, was, :call, result)
            and @enclosing_serial() == link.frame.serial
            and @has_variables_from(was.words[..was.words.size - 1])
        }
    } else {
      fails
    }
  }

  // A return ends one frame, and resumes its caller just after the call, with the answer on top.
  claim if opcode is :leave and was.stack.running().call.purpose is :call {
    call = was.stack.running().call
    if was.stack.frames.size > 1 and was.top() is some(answer) {
      succeeds
        and result == call.called_from + 1
        and @stack.frames == was.callers()
        and @words == was.words[..call.start] + [answer]
    } else {
      fails
    }
  }

  // An outward jump resumes in its label's frame, or traps if that has ended.
  claim if opcode is :go_to {
    if was.top() is some(:label(link)) {
      if was.stack.has(link.frame) {
        succeeds
          and result == link.target
          and @stack.frames.is_prefix_of(was.stack.frames)
          and @stack.running().serial == link.frame.serial
          and @words == was.words[..@stack.running().call.end]
      } else {
        fails Trap.frame_ended
      }
    } else {
      fails
    }
  }

  // ---- Routines ----

  // Every read or write of a routine calls it, inside the frame that it's tied to.
  claim if was.accessed(instruction) is some(:routine(link)) {
    height = was.height_after_access(opcode)
    (fails Trap.frame_ended) == not was.stack.has(link.frame)
      and succeeds == (was.stack.has(link.frame) and was.can_enter(link.target, height))
      and if succeeds {
        @has_called(link.target, was, if opcode is :load | :read { :read } else { :write }, result)
          and @enclosing_serial() == link.frame.serial
          and @has_variables_from(was.words[..height])
      }
  }

  // A routine's return resumes the read or the write that called it. If its answer is another
  // routine, that one takes its place.
  claim if opcode is :leave and was.stack.running().call.purpose is not :call and succeeds {
    call = was.stack.running().call
    was.top() is some(answer)
      and if answer is :routine(link) {
        @callers() == was.callers()
          and @enclosing_serial() == link.frame.serial
          and @stack.running().call.called_from == call.called_from
          and @stack.running().call.purpose == call.purpose
          and @stack.running().call.procedure == link.target
          and @has_variables_from(was.words[..call.start])
          and result == link.target + 1
      } else {
        @stack.frames == was.callers()
          and result == call.called_from + 1
          and if call.purpose is :read {
            @words == was.words[..call.start] + [was.dereferenced(answer)]
          } else {
            @has_assigned(answer, was, call.start)
          }
      }
  }

  // An indirect answer traps exactly when its frame has ended, as the routine's own has by then.
  claim if opcode is :leave
      and was.stack.frames.size > 1
      and was.stack.running().call.purpose is not :call
      and was.top() is some(:routine(link) | :reference(link) | :element(link, _)) {
    (fails Trap.frame_ended)
      == (not was.stack.has(link.frame) or link.frame.serial == was.stack.running().serial)
  }

  // No answer is ever kept in a routine's place, and a reference is never replaced either.
  claim every frame in @stack.frames {
    every place in frame.call.start..frame.call.end {
      if frame.serial <= was.stack.calls
          and was.words.get(place) is some(held)
          and held.is_reference_or_routine() {
        @words[place] == was.words[place]
      }
    }
  }

  // ---- Tail calls ----

  // A tail call runs inside the frame that a direct call would, but in the running frame's place.
  claim if opcode is :tail_call and succeeds {
    header = was.instructions[target]
    ended = was.stack.running().call
    call = @stack.running().call
    @callers() == was.callers()
      and @stack.running().serial > was.stack.calls
      and @enclosing_serial() == was.stack.seen_at(header.level - 1).serial
      and call.procedure == target
      and call.called_from == ended.called_from
      and call.purpose == ended.purpose
      and @has_variables_from(was.words[..ended.start] + was.words[was.words.size - header.count..])
      and result == target + 1
  }

  // It needs no frame, and only the callers' words and its own variables, however many tail calls
  // came before it. It never runs a procedure inside the frame that it ends.
  claim if opcode is :tail_call {
    header = was.instructions[target]
    variables = header.count + header.locals
    if was.stack.frames.size == 1 {
      fails Trap.no_caller
    } else if header.level - 1 > was.stack.level {
      fails Trap.no_such_level
    } else if was.words.size - was.stack.running().call.end < header.count {
      fails Trap.missing_operand
    } else if was.callers_words() + variables > was.limits.words {
      fails Trap.out_of_words
    } else if header.level - 1 == was.stack.running().level {
      fails Trap.frame_ended
    } else {
      succeeds
        and @words.size + @arrays.word_count == was.callers_words() + variables
        and @work() == was.work() + 2 + variables
    }
  }

  // A tail call that traps changes no memory, and costs no cycles.
  claim if opcode is :tail_call and fails { @has_memory_of(was) and @work() == was.work() }

  // Whatever runs above a caller that's waiting, it keeps its operands and its share of the memory,
  // and is still owed the same answer at the same place.
  claim every position in 1..min(@stack.frames.size, was.stack.frames.size) {
    before = was.stack.frames[position].call
    after = @stack.frames[position].call
    @stack.frames[position - 1] == was.stack.frames[position - 1]
      and after.called_from == before.called_from
      and after.purpose == before.purpose
      and after.start == before.start
      and after.first_array == before.first_array
      and every place in was.stack.frames[position - 1].call.end..before.start {
        @words[place] == was.words[place]
      }
  }

  // ---- Frames and scope registers ----

  // Nothing else starts or ends a frame.
  claim opcode is :call | :tail_call | :apply | :go_to | :leave
    or was.accessed(instruction) is some(:routine(_))
    or @stack == was.stack

  // A frame is either as it was, or has a serial that none has had, so one that has ended stays so.
  claim @stack.calls >= was.stack.calls and every position, frame in @stack.frames {
    frame.serial > was.stack.calls or was.stack.frames.get(position) == frame
  }

  // Only the registers that differ are loaded, unless this is a return and a call in one.
  claim (opcode is :leave
      and was.top() is some(:routine(_))
      and was.stack.running().call.purpose is not :call)
    or loaded_only_what_differs(was.stack, @stack)

  // Then it's just one of each, and their own claims say the same.
  claim FrameStack.unwind_to.calls.size <= 1 and FrameStack.enter.calls.size <= 1

  // ---- Variables ----

  // Unless it calls a routine, a read pushes the value as it is.
  claim if opcode is :load | :read and succeeds {
    was.accessed(instruction) is some(word)
      and if word is not :routine(_) {
        @words == was.words[..was.height_after_access(opcode)] + [was.dereferenced(word)]
      }
  }

  // Unless it calls a routine, a read or a write succeeds exactly when it's valid.
  claim if was.accessed(instruction) is some(word) and word is not :routine(_) {
    height = was.height_after_access(opcode)
    succeeds
      == if opcode is :load | :read {
        was.dereferenced(word) is not :unset and height < was.max_height()
      } else {
        (if word is :reference(link) | :element(link, _) {
          was.stack.has(link.frame)
        } else {
          opcode is :store
        })
          and height > was.stack.running().call.end
          and not was.words[height - 1].is_reference_or_routine()
      }
  }

  // A plain variable takes one memory cycle at any depth, and a store changes no other.
  claim if opcode is :load | :store and succeeds {
    was.named_place(instruction) is some(place)
      and if not was.words[place].is_reference_or_routine() {
        @work() == was.work() + 1
          and if opcode is :store {
            was.top() is some(value)
              and @words == was.words[..was.words.size - 1].with_item_at(place, value)
          }
      }
  }

  // `reference` chooses the variable that `load` would.
  claim if opcode is :reference {
    if was.named_place(instruction) is some(place) and was.words.size < was.max_height() {
      succeeds and @has_referred_to(place, was.words)
    } else {
      fails
    }
  }

  // `index` moves along the variables of one frame, and never leaves them.
  claim if opcode is :index {
    if was.indexed_place() is some(place) {
      succeeds and @has_referred_to(place, was.words[..was.words.size - 2])
    } else {
      fails
    }
  }

  // A write through a reference changes only the variable or the element that it leads to.
  claim if opcode is :store | :write
      and was.accessed(instruction) is some(word)
      and word is :reference(_) | :element(_, _) {
    fails or @has_assigned(word, was, was.height_after_access(opcode))
  }

  // A reference traps exactly when its frame has ended, so it never reaches a newer one's variable.
  claim if was.accessed(instruction) is some(:reference(link) | :element(link, _)) {
    (fails Trap.frame_ended) == not was.stack.has(link.frame)
  }

  // Nothing else changes a variable. The claims above cover a jump, a return and a tail call.
  claim opcode is :store | :write | :go_to | :leave | :tail_call
    or was.words[..was.stack.running().call.end].is_prefix_of(@words)

  // Nor does an instruction that traps.
  claim if fails { was.words[..@stack.running().call.end].is_prefix_of(@words) }

  // ---- Arrays ----

  // `array` makes an array of unset elements exactly when it fits, however many bits its size
  // takes.
  claim if opcode is :array {
    bounds = was.top_bounds(instruction.count)
    height = was.words.size - 2 * instruction.count
    if not was.has_integers(2 * instruction.count) {
      fails Trap.missing_operand or fails Trap.wrong_kind
    } else if height + words_for(bounds) >= was.max_height() {
      fails Trap.out_of_words
    } else {
      succeeds
        and @has_made(bounds, was, height)
        and @work() == was.work() + words_for(bounds)
        and every word in @arrays.contents(was.arrays.descriptors.size) { word is :unset }
    }
  }

  // The other three need an array, and trap exactly when its frame has ended.
  claim if opcode is :element | :bounds | :copy {
    if was.used_link(instruction) is some(link) {
      (fails Trap.frame_ended) == not was.stack.has(link.frame)
    } else {
      fails Trap.missing_operand or fails Trap.wrong_kind
    }
  }

  // Subscripts reach their own element or trap, and the cost depends only on how many there are.
  claim if opcode is :element
      and was.used_link(instruction) is some(link)
      and was.linked_array(link) is some(array) {
    bounds = was.arrays.shape(array)
    subscripts = was.integers(instruction.count)
    if bounds.size != instruction.count {
      fails Trap.wrong_dimensions
    } else if not is_within(subscripts, bounds) {
      fails Trap.out_of_bounds
    } else {
      succeeds
        and @top() is some(:element(_, place))
        and place == row_major(subscripts, bounds)
        and @words == was.words[..was.words.size - bounds.size - 1] + [:element(link, place)]
        and @work() == was.work() + 1 + 2 * bounds.size
    }
  }

  // `bounds` pushes the lower bound and then the upper.
  claim if opcode is :bounds and was.used_array(instruction) is some(array) {
    match was.arrays.shape(array).get(instruction.count - 1) {
      none => fails Trap.wrong_dimensions
      some(_) if was.words.size >= was.max_height() => fails Trap.out_of_words
      some(pair) => succeeds
        and @words == was.words[..was.words.size - 1] + [:integer(pair.lower), :integer(pair.upper)]
        and @work() == was.work() + 3
    }
  }

  // `copy` makes a new array with the same bounds and words, exactly when it fits.
  claim if opcode is :copy and was.used_array(instruction) is some(array) {
    bounds = was.arrays.shape(array)
    if was.words.size + words_for(bounds) > was.max_height() {
      fails Trap.out_of_words
    } else {
      succeeds
        and @has_made(bounds, was, was.words.size - 1)
        and @work() == was.work() + 1 + 2 * words_for(bounds)
        and @arrays.contents(was.arrays.descriptors.size) == was.arrays.contents(array)
    }
  }

  // A frame starts without arrays, gets one from each `array` or `copy`, and never loses any.
  claim every position, frame in @stack.frames {
    is_maker = opcode is :array | :copy and succeeds and position == @stack.frames.size - 1
    @array_count(position)
      == if frame.serial > was.stack.calls { 0 } else { was.array_count(position) + Int(is_maker) }
  }

  // An array keeps its bounds, and only a write through one of its references changes its elements.
  claim every array in 0..min(@arrays.descriptors.size, was.arrays.descriptors.size) {
    @arrays.shape(array) == was.arrays.shape(array)
      and (@arrays.contents(array) == was.arrays.contents(array)
        or (succeeds and was.written_array(instruction) == array))
  }

  // An array is never tied to another frame, and only `element` makes a reference to an element. So
  // `index` never does.
  claim every word in @words {
    if (word is :array(_) and opcode is not :array | :copy)
        or (word is :element(_, _) and opcode is not :element) {
      was.holds(word)
    }
  }

  // An element is unset, or holds a word that the machine already had.
  claim every word in @arrays.elements { word is :unset or was.holds(word) }

  // ---- Results ----

  // Each integer that's output is added to the results, and none is ever lost.
  claim if opcode is :output and was.top() is some(:integer(number)) {
    succeeds and @results == was.results + [number]
  } else {
    @results == was.results
  }

  // ---- The code ----

  match instruction.opcode {
    :halt => fail Halt {}
    :output => @results.push(@pop_integer())
    :push => @push(:integer(instruction.operand))
    :drop => _ = @pop()
    :duplicate => @duplicate()
    :add => @combine((a, b) => a.checked_add(b) else fail Trap.overflow)
    :subtract => @combine((a, b) => a.checked_sub(b) else fail Trap.overflow)
    :multiply => @combine((a, b) => a.checked_mul(b) else fail Trap.overflow)
    :divide => @combine(quotient)
    :remainder => @combine(remainder)
    :equal => @combine((a, b) => Int(a == b))
    :less => @combine((a, b) => Int(a < b))
    :jump => return instruction.operand
    :jump_if_zero => if @pop_integer() == 0 { return instruction.operand }
    :label => @push(:label(@link(instruction.level, instruction.operand)))
    :go_to => return @go_to()
    :load => return @load(@locate(instruction))
    :store => return @store(@locate(instruction))
    :reference => {
      place = @locate(instruction)
      @refer(place, @link(instruction.level, instruction.offset))
    }
    :index => @index()
    :read => return @read(@pop())
    :write => return @write(@pop())
    :begin => fail Trap.ran_past_end
    :call => return @call(instruction.operand)
    :tail_call => return @tail_call(instruction.operand)
    :leave => return @leave()
    :procedure => @push(:procedure(@close_over(instruction.operand)))
    :apply => return @apply(instruction.count)
    :routine => @push(:routine(@close_over(instruction.operand)))
    :array => @make_array(instruction.count)
    :element => @select_element(instruction.count)
    :bounds => @push_bounds(instruction.count)
    :copy => @copy_array()
  }

  @position + 1
}

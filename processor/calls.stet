// Carries out calls, tail calls, returns and outward jumps.
part of processor

inline fn Processor.call(edit self, procedure: Int) -> Int fails Trap {
  proved require is_procedure(procedure, @instructions) and @has_next() and @counts_fit()

  level = @instructions[procedure].level - 1
  if level > @stack.level { fail :no_such_level }
  proof @stack.registers_agree(level)
  @enter(procedure, @stack.registers[level].frame, :call)
}

inline fn Processor.apply(edit self, argument_count: u8) -> Int fails Trap {
  proved require @has_next() and @counts_fit_after(follow_cost)

  :procedure(link) = @pop() else fail :wrong_kind
  enclosing = @follow(link)
  if @instructions[link.target].count != argument_count { fail :wrong_argument_count }
  @enter(link.target, enclosing, :call)
}

// The arguments stay where the caller pushed them, and become the new frame's first variables.
inline fn Processor.enter(edit self, procedure: Int, enclosing: u32, purpose: Purpose) -> Int
    fails Trap {
  proved require is_procedure(procedure, @instructions) and @has_next()
  proved require @stack.frames.get(enclosing) is some(frame)
    and frame.level + 1 == @instructions[procedure].level
  proved require @counts_fit()

  header = @instructions[procedure]
  if @operand_count() < header.count { fail :missing_operand }
  if @stack.frames.size >= @limits.frames { fail :out_of_frames }

  start = @words.size - header.count
  end = @words.size + header.locals
  if @free_words() < header.locals { fail :out_of_words }

  if header.locals > 0 { @words.grow_by(header.locals, :unset) }
  @counted.variable_writes += end - start
  @stack.enter(enclosing, Call {
    start: u32(start),
    end: u32(end),
    procedure: u32(procedure),
    called_from: u32(@position),
    first_array: u32(@arrays.descriptors.size),
    purpose,
  })

  procedure + 1
}

// The arguments move down to where the running frame's variables start. The new frame keeps the
// rest of its mark, so it answers the same caller in the same way.
inline fn Processor.tail_call(edit self, procedure: Int) -> Int fails Trap {
  proved require is_procedure(procedure, @instructions) and @counts_fit()

  running = @stack.frames.size - 1
  if running == 0 { fail :no_caller }

  header = @instructions[procedure]
  if header.level - 1 > @stack.level { fail :no_such_level }
  if @operand_count() < header.count { fail :missing_operand }

  call = @stack.frames[running].call
  parameters_end = Int(call.start) + header.count
  end = parameters_end + header.locals
  if end + @arrays.words_in_oldest(call.first_array) > @limits.words { fail :out_of_words }

  // A procedure that's nested in the running frame can't run once that has ended.
  if header.level > @stack.level { fail :frame_ended }

  proof @stack.registers_agree(header.level - 1)
  @words.copy_items(@words.size - header.count, call.start, header.count)
  @words.truncate(parameters_end)
  if header.locals > 0 { @words.grow_by(header.locals, :unset) }
  @arrays.truncate(call.first_array)
  @counted.mark_reads += 1
  @counted.variable_writes += end - call.start
  @stack.replace_running(header.level, Call { ..call, end: u32(end), procedure: u32(procedure) })
  procedure + 1
}

inline fn Processor.leave(edit self) -> Int fails Trap {
  proved require @counts_fit_after(max_return_cost + follow_cost)

  running = @stack.frames.size - 1
  if running == 0 { fail :no_caller }

  answer: Word = if @ends_in_integer() { :integer(@pop_integer()) } else { @pop() }
  call = @stack.frames[running].call
  @counted.mark_reads += 1
  @stack.unwind_to(u32(running - 1))
  @words.truncate(call.start)
  @arrays.truncate(call.first_array)

  // A trap from here on belongs to the instruction that was waiting for the answer.
  @position = call.called_from
  match call.purpose {
    :call => {
      @words.push(answer)
      @position + 1
    }
    :read => @read(answer)
    :write => @write(answer)
  }
}

// The label's frame loses its operands too, since the expression that they were for is abandoned.
inline fn Processor.go_to(edit self) -> Int fails Trap {
  proved require @counts_fit()

  :label(link) = @pop() else fail :wrong_kind
  position = @follow(link)
  @arrays.truncate(@arrays_end(position))
  @stack.unwind_to(position)
  @words.truncate(@stack.registers[@stack.level].end)
  link.target
}

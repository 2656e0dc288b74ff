// Runs instructions until the program stops, or an allowance is used.
part of processor

// Instructions run in batches, and the cycles are only tested between those.
pub fn Processor.run(edit self, max_instructions: Size, max_cycles: Size? = none) {
  proved require @counts_fit()
  claim terminates
  claim @counts_fit() and @instructions == old @instructions and @limits == old @limits
  claim 0 <= @counted.instructions - old @counted.instructions <= max_instructions
  claim @counted.instructions == old @counted.instructions + Processor.execute.calls.size

  // It doesn't stop early, and a halt or a trap is final.
  claim if @status is :ready {
    @counted.instructions == old @counted.instructions + max_instructions
      or @has_used(max_cycles, old self)
  }

  claim @status == old @status
    or Processor.execute failed _
    or (@status == :trapped(:out_of_cycles) and @work() >= work_limit)

  claim if old @status is not :ready { self == old self }

  // No instruction starts once the cycles are used up, so only the last one can pass them.
  claim before Processor.execute(now, _) { not now.has_used(max_cycles, old self) }
  claim if max_cycles == 0 { self == old self }

  // Each instruction starts where the last one left off, and nothing else changes the memory.
  claim before Processor.execute(now, _) {
    now.status is :ready and now.follows_on(old self, now.position)
  }

  claim @follows_on(old self, @position)

  cycles_before = @cycles().memory()
  var left = max_instructions
  while left > 0 and @status is :ready {
    invariant @counts_fit() and @follows_on(old self, @position)
    invariant if @status is :ready {
      @counted.instructions + left == old @counted.instructions + max_instructions
    }

    cycles = @cycles()
    cycles_left = max_cycles.map(allowed => allowed - (cycles.memory() - cycles_before))
    if cycles_left is some(count) and count <= 0 { return }

    room = work_limit - cycles.instructions - cycles.memory()
    if room <= 0 {
      @status = :trapped(:out_of_cycles)
      return
    }

    work_left = min(room, cycles_left else room)
    batch = min(left, longest_batch(work_left))
    @run_batch(batch)
    left -= batch
  }
}

// How many instructions can run with no test between them, so that only the last can use up the
// work that's left. Each is taken to do `max_instruction_work`, which is over 8 billion.
//
// So any ordinary allowance of cycles makes every batch one instruction, and such a run is slower.
// Without one, only the room in the counts limits a batch, at first to 2^27 instructions.
inline fn longest_batch(work_left: Int) -> Int { work_left.ceil_div(max_instruction_work) }

// Runs `size` instructions, unless one halts or traps. It tests no allowance and no count.
inline fn Processor.run_batch(edit self, size: Size) {
  proved require @work() + (size - 1) * max_instruction_work < work_limit
  claim @counts_fit()
  claim 0 <= @counted.instructions - old @counted.instructions <= size
  claim if @status is :ready { @counted.instructions == old @counted.instructions + size }
  claim @counted.instructions == old @counted.instructions + Processor.execute.calls.size

  // These are locals so that they stay in the host's registers.
  var left = size, next = @position
  while left > 0 {
    // Running never leaves the code. The instructions themselves aren't counted until the end.
    invariant 0 <= next < @instructions.size
    invariant @work() <= (old self).work() + (size - left) * (max_instruction_work - 1)

    // This follows from the above, but without it `stet add` warns of each `mark_reads += 1`.
    invariant @counted.mark_reads < work_limit + max_instruction_work

    left -= 1
    @position = next
    next = @execute(@instructions[next]) catch stop {
      @status = match stop {
        Halt(_) => :halted
        Trap(trap) => :trapped(trap)
      }

      break
    }
  }

  if @status is :ready { @position = next }
  @counted.instructions += size - left
}

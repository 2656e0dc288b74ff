// Counts the processor's work, and keeps the counts from overflowing.
part of processor

// No instruction starts once the instructions and the memory cycles add up to this, so that no
// count can overflow. That takes years.
pub const work_limit = 1 << 60

// More than any instruction does. The most is an `array` or a `copy` that fills the largest memory.
pub const max_instruction_work = 1 << 33

// A Count without its upper limit, which would slow the run loop to test.
type Counter = Int where it >= 0

// The cycles that the frame stack doesn't count.
data Tally {
  instructions: Counter = 0,
  variable_reads: Counter = 0,
  variable_writes: Counter = 0,
  mark_reads: Counter = 0,
}

pub fn Processor.cycles(self) -> Cycles {
  proved require @counts_fit()
  claim result.instructions == @counted.instructions
    and result.instructions + result.memory() == @work()
  claim result.register_loads == @stack.register_loads

  // A register is loaded from its frame's mark, unless the frame is the one that's being entered.
  Cycles {
    instructions: @counted.instructions,
    register_loads: @stack.register_loads,
    variable_reads: @counted.variable_reads,
    variable_writes: @counted.variable_writes,
    mark_reads: @counted.mark_reads + @stack.register_loads - @stack.calls,
    mark_writes: @stack.calls,
  }
}

// The instructions plus the memory cycles.
spec fn Processor.work(self) -> Int {
  @counted.instructions
    + @counted.variable_reads
    + @counted.variable_writes
    + @counted.mark_reads
    + @stack.register_loads
}

// The work is within one instruction of its limit, so a helper can add its cycles without overflow.
pub spec fn Processor.counts_fit(self) -> Bool { @counts_fit_after(0) }

// For a helper that counts some cycles, and then calls another that requires `counts_fit`. It gives
// the most that it counts before that call, as a sum of the costs below.
spec fn Processor.counts_fit_after(self, cycles: Int) -> Bool {
  @work() + cycles < work_limit + max_instruction_work
}

// `fetch` reads one variable.
const fetch_cost = 1

// `follow` reads one mark.
const follow_cost = 1

// A return reads its own mark, and one for each register that it loads, which level 0's never is.
const max_return_cost = frames.register_count

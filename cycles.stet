// The counts that the machine reports.

// Any four of these add up to an Int.
pub type Count = Int where 0 <= it < 1 << 61

// The work that a program has done. A memory cycle reads or writes one variable, or one frame's
// mark. Instructions and operands are taken to be inside the processor, and cost no cycles.
pub data Cycles {
  instructions: Count = 0,
  register_loads: Count = 0,
  variable_reads: Count = 0,
  variable_writes: Count = 0,
  mark_reads: Count = 0,
  mark_writes: Count = 0,
}

pub fn Cycles.memory(self) -> Int {
  @variable_reads + @variable_writes + @mark_reads + @mark_writes
}

# Notes

## Open questions
SPEC.md leaves the machine to be invented. These are the choices that its owner may want otherwise.

- **What is a memory cycle?** Here it's one read or write of a variable or of a frame's mark, and
  the package returns counts of them. Instruction fetches and operands are free.
- **Does a register above the running level "differ"?** Here it does. Such a register counts as
  empty, so it's loaded again when its level comes back into use, even with the frame it held before.
  So if level 30 passes a procedure of its own to level 1, calling it loads 31 registers, though
  only 2 get a new frame. The other choice is to keep the leftovers, and count only those 2.
- **May a procedure outlive its enclosing frame if nobody calls it?** Here it may be stored and
  returned freely, and only a call traps.
- **What happens when the cycle counts are full?** Here the machine traps with `out_of_cycles`, so
  that a count is never wrong and never crashes the host. That takes decades of running.
- **Should the machine catch a compiler's mistakes with arrays and scopes?** Here it doesn't, as the
  first two of the other rules say. That would need an array's length and a procedure's parent in
  the instruction set.
- **Should `Limits` cover the results?** Here it doesn't, so a loop that outputs takes about 270 MB
  of the host's memory for every 100 million instructions that it's allowed.

## Rules that must always hold
1. A passed procedure sees the variables of the place where it was created, whoever calls it.
2. After every call, return and outward jump, the scope registers match the chain of enclosing
   frames.
3. Calling a procedure whose enclosing frame has ended traps, even if a new frame has taken its
   place in memory.
4. A parameter that's a routine is evaluated again on every read.
5. Reaching a variable costs the same however deep the nesting or the recursion is.
6. A call reloads only the scope registers that differ.
7. No instruction bytes can crash or hang the program that runs them. They're refused, or they
   trap, or they use up the instructions that they were allowed.

## Other rules
- `index` is checked against the frame's variables, since the machine doesn't know where an array
  ends. Its distance may be negative. It traps on a routine, so an array is passed by reference.
- The machine doesn't know which procedure a piece of code belongs to. A compiler has to keep its
  jumps inside their procedure, and call only procedures that are in scope.
- `leave` in the main program traps. A program ends with `halt`, which leaves its frames to be read.
- A trap doesn't undo the part of its instruction that was done, and that instruction is counted. A
  trap on a routine's answer is reported at the read or write that called the routine.
- `out_of_cycles` is reported at the instruction that would have run next, which isn't counted.
- Setting up the main program's frame costs no cycles.
- A mark counts against `Limits.frames`, and not against `Limits.words`.

# Notes

## Rules that must always hold
1. A passed procedure sees the variables of the place where it was created, whoever calls it.
2. After every call, return and outward jump, the scope registers match the chain of enclosing
   frames, and only those that differ have been loaded.
3. Calling a procedure whose enclosing frame has ended traps, and so does using an array or an
   element's reference whose frame has ended. That holds even if another has taken its place in
   memory.
4. A parameter that's a routine is evaluated again on every read.
5. Reaching a variable or an element costs the same however deep the nesting or the recursion is,
   and whatever the size or the number of the arrays.
6. No instruction bytes can crash or hang the program that runs them. They're refused, or they halt
   or trap, or they use up what the run was allowed.
7. An array keeps its contents while its frame lives. Subscripts reach exactly their own element or
   trap, and writing it changes nothing else.
8. A procedure that repeats itself by tail calls needs no more frames or words for a million rounds
   than for two.
9. After any number of tail calls, the answer reaches the original caller once, with its waiting
   operands as they were.
10. A text assembles to the same bytes, or the same mistake on the same line, whichever of the three
    line endings it uses.
11. An outline agrees with its full chain, and its time depends only on how many frames it lists.
12. However a program's running is divided by the two allowances, it ends with the same status,
    results, frames and cycles. A run passes its allowance of cycles only in its last instruction.

## Other rules
- A word whose frame has ended can still be stored, passed and returned wherever a live one can, and
  is reported with the frame and places that it had. Such a procedure traps only when it's called,
  and such an array only at `element`, `bounds` or `copy`.
- `index` is only checked against the frame's variables, so a compiler has to keep it inside a row.
  Its distance may be negative.
- `index` on a routine or an element's reference traps with `wrong_kind` and reads no mark, even if
  that word's frame has ended. So a row of variables is passed by reference, and an `index` that
  lands on a parameter holding an element's reference can't go on to another element.
- An array isn't indirect, so `read` pushes it as it is, and `write` to it traps with
  `not_a_variable`.
- The machine doesn't know which procedure a piece of code belongs to, so a compiler has to keep its
  jumps inside their procedure.
- The assembler accepts a count of 0 for `array`, `element` and `bounds`. `Machine.new` refuses it,
  with `no_dimension`.
- An assembler's `Mistake` prints as its `InvalidLine` does, without the line number.
- `leave` in the main program traps. A program ends with `halt`, which leaves its frames to be read.
- A trap doesn't undo the part of its instruction that was done, and that instruction is counted. A
  trap on a routine's answer is reported at the read or write that called the routine.
- `out_of_cycles` is reported at the instruction that would have run next, which isn't counted. A
  run that has used either allowance by then is `ready`, and the trap waits for a run that could
  start that instruction.
- Instruction fetches, operands and setting up the main program's frame cost no cycles.
- A mark counts against `Limits.frames`, and not against `Limits.words`.

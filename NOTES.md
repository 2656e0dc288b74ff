# Notes

## Open questions
- **Should `out_of_words` have a new message too?** It says "the stack has reached Limits.words",
  even when the stack is nearly empty and one array or frame is too large to fit. It's unchanged for
  now, since callers may compare it.

## Rules that must always hold
1. A passed procedure sees the variables of the place where it was created, whoever calls it.
2. After every call, return and outward jump, the scope registers match the chain of enclosing
   frames.
3. Calling a procedure whose enclosing frame has ended traps, even if a new frame has taken its
   place in memory.
4. A parameter that's a routine is evaluated again on every read.
5. Reaching a variable costs the same however deep the nesting or the recursion is.
6. A call reloads only the scope registers that differ.
7. No instruction bytes can crash or hang the program that runs them. They're refused, or they
   trap, or they use up the instructions that they were allowed.
8. Subscripts reach exactly their own element or trap, and writing it changes nothing else.
9. An array keeps its contents while its frame lives. Afterwards, using it or an element's reference
   traps, even if another array has taken its place.
10. Reaching an element costs the same whatever the array's size, the number of arrays, or the
    depth.
11. A procedure that repeats itself by tail calls needs no more frames or words for a million rounds
    than for two.
12. After any number of tail calls, the answer reaches the original caller once, with its waiting
    operands as they were.
13. A text assembles to the same bytes, or the same mistake on the same line, whichever of the three
    line endings it uses.
14. An outline agrees with its full chain, and its time depends only on how many frames it lists.
15. However a program's running is divided by the two allowances, it ends with the same status,
    results, frames and cycles. A run passes its allowance of cycles only in its last instruction.

## Other rules
- A memory cycle is one read or write of a variable or of a frame's mark. Bounds and elements count
  as variables. Instruction fetches and operands are free.
- A register above the running level is empty, as the chain has no frame there. So it's loaded when
  its level comes back into use, even with the frame that it held before.
- A procedure whose enclosing frame has ended can be stored, passed and returned, and traps only
  when it's called. Likewise, such an array traps only at `element`, `bounds` or `copy`.
- When the cycle counts are full, the machine traps with `out_of_cycles`. That's reported at the
  instruction that would have run next, which isn't counted. A run that has used either allowance by
  then is `ready`, and the trap waits for a run that could start that instruction.
- Only the instructions that a run is allowed limit its results. `Limits` doesn't.
- Plain `index` is the compiler's care, and is only checked against the frame's variables. Its
  distance may be negative. It traps on a routine, so a row of variables is passed by reference.
- `index` on an element's reference traps with `wrong_kind` and reads no mark, even if the array's
  frame has ended.
- `index` that lands on a parameter holding an element's reference passes it on. It can't move from
  there to another element.
- `bounds` leaves the upper bound on top, so `bounds 2 | output | output` on 1:3 gives [3, 1].
- A tail call ends the running frame, and the procedure gets a new one with the next serial, even if
  it's the same procedure. So its own scope register counts as loaded. An argument that belongs to
  the old frame, even a routine, is passed as it is, and traps with `frame_ended` only when it's
  used.
- A tail call to a procedure that's nested directly inside the running one is accepted as code, and
  traps with `frame_ended`, after the other four traps. A compiler has to use `call` and `leave` for
  such a procedure.
- The machine doesn't know which procedure a piece of code belongs to. A compiler has to keep its
  jumps inside their procedure, and call only procedures that are in scope.
- An array isn't indirect, so `read` pushes it as it is, and `write` to it traps with
  `not_a_variable`.
- An array or an element's reference whose frame has ended is still reported with the places that
  it had.
- The assembler accepts a count of 0 for `array`, `element` and `bounds`. `Machine.new` refuses it,
  with `no_dimension`.
- An assembler's `Mistake` prints as its `InvalidLine` does, without the line number.
- `leave` in the main program traps. A program ends with `halt`, which leaves its frames to be read.
- A trap doesn't undo the part of its instruction that was done, and that instruction is counted. A
  trap on a routine's answer is reported at the read or write that called the routine.
- Setting up the main program's frame costs no cycles.
- A mark counts against `Limits.frames`, and not against `Limits.words`.

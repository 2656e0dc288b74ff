# Reviews
The owner has since answered the questions in the first two. NOTES.md has any that are open.

## 2027-01-08, at b0ecba6
**No bug was found.** Here `|` separates lines of assembly.

### What was tried
All of it ran through a separate program that added the package.
- 30,000 random programs, grown an instruction at a time so as to put off trapping, were compared
  with a new model in Python. They ran 2.8 million instructions, from text or from bytes, with small
  limits, in runs of 1, 7 and 400 instructions. They met every opcode, and every trap but
  `out_of_cycles`. The status, address, results, six counts and both chains always agreed.
- The ticket's seven cases, README.md's example, and man or boy's known answers for five values of k
  up to 22.
- 100 million tail calls in 2 frames and 6 words, and one that moves 255 arguments into the largest
  frame. A routine that makes a million tail calls, and then answers with an element that's live,
  unset or ended. One that answers with itself for good.
- An array with 255 dimensions at the largest integer, and an empty one with a dimension of 2^64.
- Filling the default memory, which took the 570 MB and 1.3 GB that README.md gives.
- Odd text: CR LF, tabs, a byte order mark, names that are also instructions, numbers out of range,
  bad targets and a million labels.

### For the owner to decide
Each of these follows the rules as they're written, but could hurt a user.

1. **Should a caller be able to limit a run's memory cycles?** `max_instructions` says little about
   time, since one instruction can fill the memory. With the default limits, `run(4000)` took 31
   seconds on the program below, so `run(1_000_000)` would take about two hours. Ordinary code does
   that many in milliseconds. Today a host has to lower `Limits.words`, or run in short steps.

   `begin 0 0 0 | call p | p: begin 1 0 0 | push 1 | push 16000000 | array 1 | tail_call p`

2. **Should a tail call that needs the running frame trap?** For a nested procedure, that's the open
   question in NOTES.md. The first program traps with `frame_ended` at its `tail_call`. The second
   passes an expression by name, and traps only later, at the `load`. So a compiler can't turn every
   `call` and `leave` into a tail call. Neither gives a wrong answer.

   `begin 0 0 0 | call p | output | halt | p: begin 1 0 0 | tail_call q | q: begin 2 0 0 | push 7 | leave`

   `begin 0 0 0 | call p | output | halt | p: begin 1 0 0 | routine r | tail_call q | r: begin 2 0 0 | push 7 | leave | q: begin 1 1 0 | load 1 0 | leave`

Two gaps that the owner has already settled behave as NOTES.md says. A call that's out of scope
reads another procedure's variable without a trap, and `Limits` doesn't bound the results.

### Also noticed
bench/main.stet prints every element of its matrix product, as one line of nearly 300 KB.

## 2027-01-08, at d41548f
**No bug was found.** This second review looked where the one above didn't.

### What was tried
All of it ran through separate programs that added the package.
- 5,000 random programs in a small language like ALGOL were compiled for the machine, and compared
  with an interpreter that uses Python's closures. They nest to level 31, pass procedures, labels,
  arrays and arguments by name, make tail calls, and jump out of routines. The status and results
  always agreed. Twelve ran too long in the interpreter, so only their first results were compared.
- The others ran again from a copy of the `Machine`, taken every 37 instructions while the original
  ran ahead, and under 118 small limits. A copy ended as its original did. A smaller memory only cut
  a run short, and a larger one never did worse.
- 220,830 pieces of code, made from 600 by flipping each bit, dropping each byte, cutting at each
  place and doubling. A separate check agreed on every refusal, with its defect and address.
- Arithmetic, bounds, subscripts and `index`, on every combination of 20 integers that include the
  edges of 32 and 64 bits. 37 odd texts for the assembler, such as `0x10`, `a+1` and `a:halt`.
- README.md's words on speed, with the largest `Limits`. Variables and calls were about as quick
  under 4 million frames, and elements among 4 million arrays. A jump out of 4 million frames or 5
  million arrays took microseconds.
- A write and a read through a chain of a million routines, and at the last of 200 million elements.
- slow/caller.sh, which the gate leaves out. It passes.

Neither review reached `out_of_cycles`, which would take years. processor.tests gets there by
setting the counts.

### For the owner to decide
The two questions above still stand. These two break no written rule either, but could hurt a user.

1. **Should a caller be able to see the chains without copying every array?** Both chains copy all
   their frames' variables and elements, and there's no other way to see which frame is running. So
   tracing a program as the demo does, by `run(1)` and then both chains, is slow if it has arrays.
   On demo/matrix.asm that took 13 seconds for [40], and 127 seconds for [60]. The same steps
   without the chains took 16 and 83 milliseconds.

2. **Should the assembler take a lone CR as a line's end, or refuse it?** Today it counts as a
   space, so a comment runs on past it, though an editor may show a new line there. The text below
   is accepted without its `output`, and halts with [], where its reader would expect [1].

   `"begin 0 0 0\npush 1 ; one\routput\nhalt"`

### Also noticed
A program that adds the package can't print a `Frame` or an `Array` whole, so
`"{machine.call_chain()}"` doesn't compile. It has to print their fields.

# Reviews

## 2027-01-08, at b0ecba6
**No bug was found.** Here `|` separates lines of assembly.

### What was tried
All of it ran through a separate program that added the package.
- 30,000 random programs, grown an instruction at a time so as to put off trapping, were compared
  with a new model in Python. They ran 2.8 million instructions, from text or from bytes, with small
  limits, in runs of 1, 7 and 400 instructions. They met every opcode, and every trap but
  `out_of_cycles`. The status, address, results, six counts and both chains always agreed.
- The ticket's seven cases, README.md's example, and man or boy's known answers for five values of k
  up to 22.
- 100 million tail calls in 2 frames and 6 words, and one that moves 255 arguments into the largest
  frame. A routine that makes a million tail calls, and then answers with an element that's live,
  unset or ended. One that answers with itself for good.
- An array with 255 dimensions at the largest integer, and an empty one with a dimension of 2^64.
- Filling the default memory, which took the 570 MB and 1.3 GB that README.md gives.
- Odd text: CR LF, tabs, a byte order mark, names that are also instructions, numbers out of range,
  bad targets and a million labels.

### For the owner to decide
Each of these follows the rules as they're written, but could hurt a user.

1. **Should a caller be able to limit a run's memory cycles?** `max_instructions` says little about
   time, since one instruction can fill the memory. With the default limits, `run(4000)` took 31
   seconds on the program below, so `run(1_000_000)` would take about two hours. Ordinary code does
   that many in milliseconds. Today a host has to lower `Limits.words`, or run in short steps.

   `begin 0 0 0 | call p | p: begin 1 0 0 | push 1 | push 16000000 | array 1 | tail_call p`

2. **Should a tail call that needs the running frame trap?** For a nested procedure, that's the open
   question in NOTES.md. The first program traps with `frame_ended` at its `tail_call`. The second
   passes an expression by name, and traps only later, at the `load`. So a compiler can't turn every
   `call` and `leave` into a tail call. Neither gives a wrong answer.

   `begin 0 0 0 | call p | output | halt | p: begin 1 0 0 | tail_call q | q: begin 2 0 0 | push 7 | leave`

   `begin 0 0 0 | call p | output | halt | p: begin 1 0 0 | routine r | tail_call q | r: begin 2 0 0 | push 7 | leave | q: begin 1 1 0 | load 1 0 | leave`

Two gaps that the owner has already settled behave as NOTES.md says. A call that's out of scope
reads another procedure's variable without a trap, and `Limits` doesn't bound the results.

### Also noticed
bench/main.stet prints every element of its matrix product, as one line of nearly 300 KB.

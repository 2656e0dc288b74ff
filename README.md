# scopemachine
This Stet package emulates an invented processor for nested procedures, in the spirit of the
machines that were built for ALGOL 60. It's for people who study such languages, and want to see
what their programs do on that kind of hardware. You give it a program, as instruction bytes or in
assembly language. You can then run it or step through it, and read its results, its frames and the
memory cycles that it took.

It's proved that no program can crash or hang the one that runs it, and that the machine keeps its
rules of scope. Arithmetic, decoding and the assembler's output are only tested.
[What's proved](#whats-proved) has the rest.

## Running a program
Make a project and add the package to it, where DIR is the full path of this folder.

    stet new example tool empty
    cd example
    stet add DIR history/scopemachine

Put this in src/main.stet. Its program passes the expression `count := count + 1` to a procedure,
which reads it twice.

```stet
import history/scopemachine { Machine }
import history/scopemachine/assembler { assemble }

const source = """
  count = 0 0             ; A variable at level 0, offset 0.
  parameter = 1 0

         begin 0 1 0      ; The main program: level 0, one parameter, no other variables.
         routine next     ; Pass `next` by name.
         call twice
         halt

  next:  begin 1 0 0      ; count := count + 1
         load count
         push 1
         add
         duplicate
         store count
         leave

  twice: begin 1 1 0      ; Each read of the parameter runs `next`.
         load parameter
         output
         load parameter
         output
         push 0
         leave
  """

fn main() {
  var machine = Machine.new(assemble(source), [40])
  status = machine.run(1000)
  Console.print("{status} with {machine.results()} in {machine.cycles().memory()} memory cycles")
}
```
`stet run src/main.stet` then prints `halted with [41, 42] in 17 memory cycles`.

The demo runs Jensen's device, Knuth's man or boy test, a matrix product and a dangling procedure,
and traces the scope registers through a run. Its programs are the .asm files in demo/. Run it from
this folder.

    stet build demo/main.stet -o tmp/demo && tmp/demo

## The machine
This is a stack machine, so instructions pop their operands and push their answers. Procedures can
be nested inside one another. The main program is at **level** 0, and a procedure is one level
deeper than the one that it's nested in. Each call gets a frame for its variables, and code names a
variable by its level and its offset in that frame. There's a **scope register** for each of the 32
levels, which points to the frame that's visible there, so reaching a variable takes no search.

Procedures and labels can be passed as arguments. So can a **reference** to a variable, or a
**routine**, which is a procedure that the machine calls whenever the parameter is read or written.
That's how ALGOL's call by name works.

A **word** is tagged as an integer of 64 bits, a procedure, a label, an array, a reference or a
routine. All but an integer belong to a frame, and trap with `frame_ended` if they're used after it
has ended. References and routines are *indirect*: they can be arguments and answers, but can't be
stored. Loading or storing a parameter that holds one goes through it.

A **frame** has a mark, then its parameters and other variables, and then its operands. The mark
says where to return to and which frame encloses it. Variables that aren't parameters start unset,
and reading one traps. Code starts with the main program's `begin`, at level 0. Its frame has the
**serial** 0, and the others count up in the order that they're entered.

An **instruction** is an opcode byte and then its fields, which are little-endian. A `level` (0 to
31) or a `count` takes 1 byte, an `offset` or `locals` 2, an `address` 4, and a signed `number` 8.

| Byte | Instruction | What it does |
|-|-|-|
| 00 | `halt` | Stops. |
| 01 | `output` | Pops an integer into the results. |
| 02 | `push number` | Pushes an integer. |
| 03, 04 | `drop`, `duplicate` | Discards or repeats the top operand. |
| 10 to 14 | `add`, `subtract`, `multiply`, `divide`, `remainder` | Pops b and then a, and pushes a + b and so on. Division rounds toward 0. Overflow and division by 0 trap. |
| 15, 16 | `equal`, `less` | Pops b and then a, and pushes 1 if a = b or a < b, or else 0. |
| 20 | `jump address` | Jumps, and stays in the same frame. |
| 21 | `jump_if_zero address` | Pops an integer, and jumps if it's 0. |
| 22 | `label level address` | Pushes a label in the frame that's visible at that level. |
| 23 | `go_to` | Pops a label, ends all frames newer than its own, drops that frame's operands, and jumps. |
| 30 | `load level offset` | Pushes a variable's value. |
| 31 | `store level offset` | Pops a value into a variable. |
| 32 | `reference level offset` | Pushes a reference to a variable, or the indirect word that it holds. |
| 33 | `index` | Pops n and then a reference, and does `reference` for the variable n further on in the same frame. |
| 34 | `read` | Pops a word, and pushes the value that it stands for. |
| 35 | `write` | Pops an indirect word and then a value, and stores the value through it. |
| 40 | `begin level count locals` | Heads a procedure with `count` parameters. Running into it traps. |
| 41 | `call address` | Calls a procedure, inside the frame that's visible one level out from it. The top operands become its parameters. |
| 42 | `leave` | Pops an answer, ends the frame, and pushes the answer for the caller. |
| 43 | `procedure address` | Pushes a procedure, tied to the frame that `call` would use here. |
| 44 | `apply count` | Pops a procedure, and calls it with that many arguments. |
| 45 | `routine address` | Like `procedure`, for one without parameters that each read or write will call. |
| 46 | `tail_call address` | Calls a procedure as `call` does, but ends the running frame and reuses its place. |
| 50 | `array count` | Pops `count` pairs of bounds, pushed first dimension first, lower before upper. Makes an array of unset elements, and pushes it. |
| 51 | `element count` | Pops `count` subscripts, pushed first dimension first, and then an array. Pushes a reference to that element. |
| 52 | `bounds count` | Pops an array. Pushes the lower and then the upper bound of dimension `count`, counting from 1. |
| 53 | `copy` | Pops an array. Pushes a new one with the same bounds and the same words, unset ones included. |

All the code is checked before any runs. An `address` has to be the start of an instruction. For
`call`, `tail_call`, `procedure` and `routine` that's a `begin` at level 1 or deeper. The count of
an `array`, an `element` or a `bounds` can't be 0.

A routine's answer is read or written in its turn. So one that stands for `a[i]` answers with a
reference, and writing to one that answers with a plain value traps.

A **trap** stops the program for good, when it does something invalid or runs out of room.
`trap.message` explains each one, and traps.stet lists them.

### Tail calls
`tail_call` gives up the running frame's variables, remaining operands and arrays, and their words
are free for the procedure. The call chain gets no longer, so a loop can be written as recursion.
The answer goes where the running frame's would have gone, and if that's a routine's frame, it's
read or written in its turn.

The new frame has the next serial, even for the same procedure, and the old one has ended. So an
argument that belongs to the old one, such as its array, its routine or a reference to its variable,
is passed as it is, and traps with `frame_ended` only when it's used.

It checks for traps in this order. They cost no cycles, and leave the frames as they were.
1. `no_caller`, in the main program.
2. `no_such_level` and then `missing_operand`, as for `call`.
3. `out_of_words`, if the new variables don't fit once the running frame's words are free.
4. `frame_ended`, if the procedure is nested directly inside the running one, since it needs the
   frame that would end. Use `call` and `leave` for that.

### Arrays
Bounds are any integers, and are inclusive. If any upper bound is below its lower, the array has no
elements. An array can be stored, passed and returned, which shares its elements. It belongs to the
frame that ran `array` or `copy`, and lasts until that frame ends, surviving a `go_to` into it.
Until then, each bound and each element counts as one of the machine's words.

So an array that's made in a loop keeps its words until the frame ends, even if nothing refers to it
any more, and the loop can run out of words. A block that declares an array therefore needs a frame
of its own. Compile it as a procedure, and call that.

An element holds whatever can be stored in a variable. Its reference works as any other, except that
`index` on it traps with `wrong_kind`.

The four instructions check for traps in this order:
1. `missing_operand` or `wrong_kind`, as each operand is popped.
2. `frame_ended`, if the array's frame has ended.
3. `wrong_dimensions`, for too few or too many subscripts, or a dimension that isn't there.
4. `out_of_bounds`, if any subscript is outside its own dimension.
5. `out_of_words`, if what's made and pushed doesn't fit once the operands are popped.

### Cycles
A memory cycle reads or writes one variable or one mark, and `cycles().memory()` adds those up.
`instructions` and `register_loads` are counted beside them. Once the instructions and the memory
cycles add up to 2^60, the machine traps with `out_of_cycles`. Bounds and elements count as
variables.

| Work | Cycles |
|-|-|
| `load` or `store` of a plain variable, at any level | 1 variable read or write |
| `reference`, `index`, or finding that a parameter is indirect | 1 variable read |
| Using a procedure, label, array, reference or routine | 1 mark read, to see that its frame is live, and then the work itself |
| Entering a frame | 1 mark write, and 1 write for each of its variables |
| `leave` | 1 mark read |
| `tail_call` | 1 mark read, and then entering a frame |
| Loading a scope register, other than a new frame's own | 1 mark read |
| `array` | 1 write for each bound and element |
| `element`, after its mark read | 1 read for each bound |
| `bounds`, after its mark read | 2 reads |
| `copy`, after its mark read | 1 read and 1 write for each bound and element |
| Any of those four that traps | Only its mark read, if it got that far |

### Memory
`Limits` is the size of the machine's memory, which by default is 2^24 `words` and 2^22 `frames`. A
program that needs more traps with `out_of_words` or `out_of_frames`. The message of `out_of_words`
is "the stack has reached Limits.words", but that trap also covers one array or frame that's too
large, even if the stack is nearly empty.

Your own memory is only taken as the stack grows, up to about 570 MB with those limits, and 8 bytes
for each result. Variables, bounds and elements don't reuse one another's space, so a program that
fills the machine with each in turn takes about 1.3 GB. The code takes 20 bytes for each
instruction, and each chain that you ask for is a copy.

## The assembly language
- **Instructions.** A line has at most one. Write its name as in the table above, and then its
  fields in order, as in `load 1 0`. Spaces or tabs separate them. Numbers are decimal, and each has
  to fit its field.
- **Comments.** A `;` starts a comment, which runs to the end of its line. Blank lines are ignored.
- **Labels.** `again:` at the start of a line names the address of the next instruction. That can
  follow on the same line, after a space.
- **Names.** A line such as `count = 0 0`, with spaces around the `=`, names any numbers, such as a
  variable's level and offset. A name or a label can stand for its numbers in any instruction,
  before or after it's defined. It starts with an ASCII letter or `_`, and can be defined only once.
  It may be spelled as an instruction is, so `jump halt` goes to the label `halt:`.
- **Line endings.** A line ends at LF, at CR LF or at a lone CR, and at nothing else. Each counts as
  one line in a mistake's line number, and the first line is 1.

The assembler checks only the text. `Machine.new` decides whether the bytes are a valid program.

## The package's calls
| Call | What it does |
|-|-|
| `Machine.new(code, arguments, limits)` | Loads bytes, and gives the main program its integers. The arguments and the [limits](#memory) can be left out. It fails with `InvalidCode` or `CannotStart`. |
| `run(max_instructions)` | Returns `:halted` or `:trapped(trap)`, which are final, or `:ready` if there's more to run. `run(1)` takes one step. |
| `run(max_instructions, max_cycles)` | Does the same, but no instruction starts once this run has used `max_cycles` memory cycles or more, so 0 runs nothing. One that has started is finished. Each allowance can be up to 2^56. |
| `results()` | Returns the integers that have been output. |
| `address()` | Returns the address of the next instruction, or of the one that halted or trapped. |
| `call_chain()` | Lists every live frame with its variables and arrays, oldest first. |
| `scope_chain()` | Lists the frames in the scope registers, from level 0. |
| `call_outline()`, `scope_outline()` | List the same frames in the same order, each as an `Outline` of its `serial`, `level`, `enclosing` and `procedure`. They copy no variables or arrays, so use them to trace a run. |
| `cycles()` | Returns the counts under [Cycles](#cycles). |
| `assembler.assemble(text)` | Turns [assembly language](#the-assembly-language) into bytes, or fails with `InvalidLine` |

In both chains, a frame's `arrays` are in the order made, each with its `bounds` and its `elements`,
the last subscript varying fastest. An array word is reported as `:array(ArrayId { frame, place })`,
with its frame's serial and its place in that list. An element's reference is reported as
`:element(Element { array, place })`. Places count from 0.

Frames, arrays, outlines and lists of them print on one line, with every field named. If a main
program is given [40] and stores a new array with bounds 1 to 2, `"{machine.call_chain()}"` and
`"{machine.call_outline()}"` are:

    [Frame { serial: 0, level: 0, enclosing: none, procedure: 0, variables: [integer(40), array(ArrayId { frame: 0, place: 0 })], arrays: [Array { bounds: [Bounds { lower: 1, upper: 2 }], elements: [unset, unset] }] }]
    [Outline { serial: 0, level: 0, enclosing: none, procedure: 0 }]

## What's proved
In short, these are proved for any code, arguments and limits:
- The package never crashes or hangs, so long as your own memory lasts, and a run starts no
  instruction once it has used either allowance.
- A passed procedure runs inside the frame that it was tied to when it was created, and traps if
  that frame has ended. Every read or write of a routine calls it.
- The scope registers always match the chain of enclosing frames, and only those that differ are
  loaded. A plain variable takes one memory cycle at any depth.
- Tail calls don't pile up frames or words, and their answer reaches the original caller.
- A write changes just its own variable or element, and subscripts reach their own element or trap.

Decoding, the assembler's output, arithmetic, and most details of traps and costs are only tested.
The tests include random and damaged programs with random arguments, which are compared with a plain
machine that has no scope registers, and with a plain check of which code to refuse.

### The proofs in full
Those about instructions are claims in processor/execute.stet. They say what an instruction does
once it's decoded. Where they give a cost, what's proved is the total, `cycles().memory()`. Some
indexes and sums are still checked at run time, but those checks are proved never to fail.

**No crash or hang**
- No call of the package panics or runs forever. That covers `Machine.new`, `run`, the reports and
  the assembler. To rely on this in your own proofs, put `must not panic` in the file that calls the
  package, as slow/caller.sh does.
  - It assumes that your own memory doesn't run out. The stack and the arrays stay within `Limits`,
    but only `max_instructions` limits the results.
  - Without `max_cycles` a run can still be slow, since one `array` or `copy` can fill the machine's
    memory. With the default limits, a million instructions can take hours. For code that you don't
    trust, give both allowances, as in `run(1_000_000, max_cycles: 20_000_000)`.
- `run` starts each instruction where the last one left off, and counts it once. It runs exactly as
  many as it was allowed, unless it first uses its allowance of cycles, or the program halts or
  traps, which is final.
- No instruction starts once a run has used its allowance of cycles, so only its last can pass it.
- Code that the decoder accepts starts exactly when it has all its arguments and its variables fit.
  The arguments are its first variables, in order, and the rest are unset.

**Procedures and labels**
- `call` runs its procedure inside the frame that's visible one level out from that procedure.
  Nothing checks that the procedure was declared there, so a compiler has to.
- `procedure` and `routine` tie their word to the frame that `call` would use, and `label` to the
  one that's visible at its level. No other instruction makes or alters such a word.
- `apply` runs a procedure directly inside the frame that it's tied to. Like `call`, it hands over
  the arguments unchanged, and succeeds whenever the call is valid and there's room.
- `leave` resumes the caller just after its call, with the answer. `go_to` resumes in its label's
  own frame, without that frame's operands.

**Routines**
- Every read or write of a routine calls it, inside the frame that it's tied to. A parameter that
  holds a routine or a reference keeps it for as long as its frame lasts.

**Tail calls**
- `tail_call` ends the running frame, and runs its procedure in that place, inside the frame that
  `call` would use. The arguments are unchanged, the other variables are unset, and it has no
  arrays.
- The call chain gets no longer, and the words in use are then just the callers' and the new
  variables. So a million tail calls leave no more in use than one does.
- For as long as a caller waits, no instruction changes its operands, the place where it resumes, or
  whether the answer is to be pushed, read or written. So after any number of tail calls, the one
  `leave` that ends the last frame answers the original caller.
- It traps exactly as listed under [Tail calls](#tail-calls), and then changes no memory and costs
  no cycles. Otherwise it costs the total under [Cycles](#cycles).

**Frames and scope registers**
- After every call, return and outward jump, the scope registers match the chain of frames that
  enclose the running one.
- Only the registers that differ are loaded. One above the running level counts as empty, so it
  always differs, as does that of a tail call's new frame. A routine that answers with another
  routine counts as a return and then a call.
- Calling a procedure, jumping to a label, or reading or writing through a routine or a reference
  traps with `frame_ended` exactly when its frame has ended. That goes for a routine's answer too.
  A frame that has ended never counts as live again.

**Variables**
- A level and an offset lead to the variable that following the chain would find, or else trap.
  Loading or storing a plain one costs one memory cycle, at any depth. The time that this takes on
  your own processor is only measured, under [Speed](#speed).
- A read that doesn't trap pushes the value unchanged, and a write that doesn't trap changes just
  its own variable. Nothing else changes a variable, even by trapping or by calling a routine, and
  no two frames share one.
- Unless it calls a routine, a read or a write traps only if it's invalid or there's no room.
- `reference` chooses the variable that `load` would, and `index` the one that's n further on in the
  same frame. Both pass on an indirect parameter, and succeed if they're valid and there's room.

**Arrays**
- `array` and `copy` give the running frame a new array exactly when their operands are valid and it
  fits, even if its size is beyond 64 bits. It has the right bounds, its elements are unset or the
  original's, and the waiting operands stay as they were. `bounds` pushes the right pair.
- Given a live array and the right number of subscripts, `element` traps exactly when one is outside
  its own dimension. Otherwise it refers to their element, and no other subscripts lead there.
- Reading through that reference pushes the element unchanged. Writing through it changes just that
  element, and nothing else changes an array's elements or bounds.
- A frame keeps all its arrays while it lasts, and their words are free once it has ended.
- `element`, `bounds`, `copy`, and reading or writing an element trap with `frame_ended` exactly
  when the array's frame has ended.
- When they succeed, the four instructions cost the totals under [Cycles](#cycles). So the cost of
  `element` depends only on the number of dimensions.

**Results and reports**
- `output` adds its integer to the results, and nothing else changes them.
- `call_chain` and `scope_chain` report the right frames, with their serials, levels, enclosing
  frames and integers, and their arrays' bounds and integers.
- An outline has its full chain's frames in the same order, and agrees with it on all four fields.

### What's only tested
- That bytes are decoded to the right instructions, that the right code is refused, and what the
  assembler writes, with any line endings.
- Arithmetic, `push`, `drop`, `duplicate`, jumps within a frame, and that an instruction which
  doesn't call, return or jump goes on to the next.
- Whether a routine's answer traps, other than with `frame_ended`. That includes accepting a valid
  answer, and refusing to read an unset variable through one.
- A trap's address, and which trap is reported. Which one is proved only for `tail_call`, the array
  instructions' traps 3 to 5, and `frame_ended` where it's named above.
- The costs that aren't given above, and how any cost divides into reads and writes of variables and
  marks.
- In a reported frame or array, the addresses and the words that aren't integers.
- That `results`, `cycles` and `address` pass on what the processor has, and that the results and
  the cycles start from nothing.
- That a program ends alike however its running is divided by the two allowances.
- That an outline's time depends only on how many frames it lists.
- How the reports print, and the traps' messages.
- That the assembler's memory is in proportion to its text.

## Speed
Reaching a variable reads one register, and reaching an element takes no search. An outward jump
takes no longer for ending more frames or arrays.

On one core of a shared server, the best of six runs of bench/main.stet did about 570 million
instructions a second in a loop, whether that was at level 1 or 31. It did 360 million on calls and
routines, 390 million on tail calls, 310 million on a matrix product, and 190 million on man or boy
for k = 22, which is millions of frames deep. A busy server can be half as fast. A run with
`max_cycles` tests it before each instruction, and does about a third to a half as many.

    stet build bench/main.stet -o tmp/bench && tmp/bench

## Changing the package
AGENTS.md says where the code and the tests are, and how to check a change. NOTES.md has the rules
that must always hold, and a few finer points of the machine.

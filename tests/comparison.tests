import random
import scopemachine { CannotStart, InvalidCode, Limits, Machine, Trap }
import ../assembler { InvalidLine, assemble }
import ./array_generator { random_array_program }
import ./plain { Plain }
import ./scope_generator { random_scope_program }
import ./tail_call_generator { random_tail_call_program }

const max_instructions = 400
const tail_call_byte: u8 = 0x46

type Arguments = List<Int> where it.size <= 255

fn expect_same(machine: Machine, plain: Plain) {
  expect machine.address() == plain.address
  expect machine.results() == plain.results
  expect machine.cycles() == plain.cycles
  expect machine.call_chain() == plain.call_chain()
  expect machine.scope_chain() == plain.scope_chain()
  expect machine.call_outline() == plain.call_outline()
  expect machine.scope_outline() == plain.scope_outline()
}

// Runs a program on both machines, and compares them every `stride` instructions. It only fails
// with CannotStart if both do.
fn compared(code: [u8], arguments: [Int], limits: Limits, stride: Int) -> Plain {
  var machine = Machine.new(code, arguments, limits) catch CannotStart(reason) {
    expect Plain.new(code, arguments, limits) fails plain_reason and plain_reason == reason
    fail reason
  }

  expect Plain.new(code, arguments, limits) succeeds
  var plain = Plain.new(code, arguments, limits)
  expect_same(machine, plain)
  while plain.status is :ready and plain.cycles.instructions < max_instructions {
    for _ in 0..stride { plain.step() }
    expect machine.run(stride) == plain.status
    expect_same(machine, plain)
  }

  // This trap has several causes, and its message has to give the one that was met.
  if plain.status is :trapped(:frame_ended) {
    expect plain.frame_problem is some(problem) and Trap.frame_ended.message.contains(problem)
  }

  plain
}

// What the programs of one generator came to.
data Survey {
  traps: Set<Trap> = Set(),
  tail_call_traps: Set<Trap> = Set(),
  long_runs: Int = 0,
  notable_runs: Int = 0,
}

// Compares a thousand programs, to see that their generator still reaches the cases that matter.
fn surveyed(
  generate: fn(Int) -> List<u8> fails InvalidLine,
  limits: Limits,
  is_notable: fn(Plain) -> Bool,
) -> Survey {
  var survey = Survey {}
  for seed in 0..1000 {
    code = generate(seed)
    plain = compared(code, [], limits, 50)
    if plain.status is :trapped(trap) {
      survey.traps.add(trap)
      if code.get(plain.address) == tail_call_byte { survey.tail_call_traps.add(trap) }
    }

    if plain.cycles.instructions >= max_instructions { survey.long_runs += 1 }
    if is_notable(plain) { survey.notable_runs += 1 }
  }

  survey
}

test "the machine agrees with a plain one after every instruction" (
  seed: Int,
  arguments: Arguments,
) {
  _ = compared(random_scope_program(seed, arguments.size), arguments, Limits {}, 1)
}

test "the machine agrees with a plain one in runs of any length, and in any memory" (
  seed: Int,
  arguments: Arguments,
  stride: u8,
  words: u8,
  frames: u8,
) {
  _ = compared(
    random_scope_program(seed, arguments.size),
    arguments,
    Limits { words: u32(words) + u32(max(arguments.size, 4)), frames: u32(frames) + 1 },
    Int(stride) + 1,
  )
}

test "the programs with passed procedures reach the cases that matter" {
  survey = surveyed(
    seed => random_scope_program(seed),
    Limits { words: 48, frames: 14 },
    plain => plain.cycles.register_loads > 2 * plain.cycles.mark_writes,
  )

  expect survey.long_runs >= 100 and survey.notable_runs >= 20
  for trap in [Trap.frame_ended, :not_a_variable, :wrong_kind, :out_of_words, :out_of_frames] {
    expect survey.traps.has(trap)
  }
}

test "a program with damaged bytes is refused, or runs as it does on the plain machine" (
  seed: Int,
  arguments: Arguments,
) {
  var rng = random.new(seed)
  intact = random_scope_program(seed, arguments.size)
  for _ in 0..20 {
    var code = copy intact
    for _ in 0..3 { code[rng.below(code.size)] = u8(rng.below(0x56)) }
    _ = compared(code, arguments, Limits { words: 1000 }, 20) catch _ { continue }
  }
}

test "the machine starts or refuses each small main program as a plain one does" {
  code = assemble("begin 0 {each(0..3)} {each(0..3)}\npush 1\nhalt")
  limits = Limits { words: u32(each(0..6)), frames: u32(each(0..2)) }
  _ = compared(code, [9, -4, 7][..each(0..=3)], limits, 1) catch CannotStart(_) {}
}

test "the machine agrees with a plain one at each step of a program with arrays" (
  seed: Int,
  words: u8,
) {
  limits = Limits { words: u32(words) + each(3, 1000) }
  _ = compared(random_array_program(seed), [], limits, 1)
}

test "the programs with arrays reach the cases that matter" {
  survey = surveyed(
    random_array_program,
    Limits { words: 250 },
    plain => plain.call_chain().count(frame => frame.arrays.size > 0) > 2,
  )

  expect survey.long_runs >= 100 and survey.notable_runs >= 50
  for trap in [Trap.frame_ended, :wrong_dimensions, :out_of_bounds, :wrong_kind, :out_of_words] {
    expect survey.traps.has(trap)
  }
}

test "the machine agrees with a plain one at each step of a program with tail calls" (
  seed: Int,
  words: u8,
  frames: u8,
) {
  limits = each(Limits {}, Limits { words: u32(words % 64) + 2, frames: u32(frames % 8) + 1 })
  _ = compared(random_tail_call_program(seed), [], limits, 1)
}

test "the programs with tail calls reach the cases that matter" {
  // The main program outputs its waiting operand, which is 100, after each answer.
  survey = surveyed(
    random_tail_call_program,
    Limits { words: 30 },
    plain => plain.results.count(number => number == 100) > 2,
  )

  expect survey.long_runs >= 300 and survey.notable_runs >= 150
  expect survey.tail_call_traps
    == Set.of([Trap.no_caller, :no_such_level, :missing_operand, :out_of_words, :frame_ended])
}

test "each run stops at its first allowance, and no division into runs changes the outcome" (
  seed: Int,
  allowances: [(u8, u8?)],
) {
  code =
    each(random_scope_program(seed), random_array_program(seed), random_tail_call_program(seed))
  limits = Limits { words: 1000 }
  var divided = Machine.new(code, [], limits), plain = Plain.new(code, [], limits)
  for (instructions, cycles) in allowances {
    max_cycles = cycles.map(count => Size(count))
    plain.run(instructions, max_cycles)
    expect divided.run(instructions, max_cycles) == plain.status
    expect_same(divided, plain)
  }

  var undivided = Machine.new(code, [], limits)
  expect undivided.run(plain.cycles.instructions) == plain.status
  expect_same(undivided, plain)
}

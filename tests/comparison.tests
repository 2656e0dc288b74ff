import random
import scopemachine { InvalidCode, Limits, Machine, Trap }
import ../assembler { assemble }
import ./generator { random_program }
import ./plain { Plain }

const max_instructions = 400

fn random_code(seed: Int) -> List<u8> { assemble(random_program(seed)) }

fn expect_same(machine: Machine, plain: Plain) {
  expect machine.address() == plain.address
  expect machine.results() == plain.results
  expect machine.cycles() == plain.cycles
  expect machine.call_chain() == plain.call_chain()
  expect machine.scope_chain() == plain.scope_chain()
}

// Runs a program on both machines, and compares them every `stride` instructions.
fn compared(code: [u8], limits: Limits, stride: Int) -> Plain {
  var machine = Machine.new(code, [], limits), plain = Plain.new(code, limits)
  while plain.status is :ready and plain.cycles.instructions < max_instructions {
    for _ in 0..stride { plain.step() }
    expect machine.run(stride) == plain.status
    expect_same(machine, plain)
  }

  plain
}

test "the machine agrees with a plain one after every instruction" (seed: Int) {
  _ = compared(random_code(seed), Limits {}, 1)
}

test "it agrees however the run is cut up, and however small its memory is" (
  seed: Int,
  stride: u8,
  words: u8,
  frames: u8,
) {
  _ = compared(
    random_code(seed),
    Limits { words: u32(words) + 4, frames: u32(frames) + 1 },
    Int(stride) + 1,
  )
}

test "the random programs reach the cases that matter" {
  var traps = Set<Trap>(), long_runs = 0, runs_with_many_reloads = 0
  for seed in 0..1000 {
    plain = compared(random_code(seed), Limits { words: 48, frames: 14 }, 50)
    if plain.status is :trapped(trap) { traps.add(trap) }
    if plain.cycles.instructions >= max_instructions { long_runs += 1 }
    if plain.cycles.register_loads > 2 * plain.cycles.mark_writes { runs_with_many_reloads += 1 }
  }

  expect long_runs >= 100 and runs_with_many_reloads >= 20
  for trap in [Trap.frame_ended, :not_a_variable, :wrong_kind, :out_of_words, :out_of_frames] {
    expect traps.has(trap)
  }
}

test "a program with damaged bytes is refused, or runs as it does on the plain machine" (
  seed: Int,
) {
  var rng = random.new(seed)
  intact = random_code(seed)
  for _ in 0..20 {
    // The main program's `begin` is spared, since the plain machine takes no arguments.
    var code = copy intact
    for _ in 0..3 { code[rng.between(5, code.size - 1)] = u8(rng.below(0x48)) }
    _ = compared(code, Limits { words: 1000 }, 20) catch InvalidCode(_) { continue }
  }
}

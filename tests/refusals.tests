// Compares the code that's refused with a plain reading of README.md's rules.
import random
import scopemachine { Defect, InvalidCode, Machine }
import ./scope_generator { random_scope_program }

fn size_of(opcode: u8) -> Int? {
  match opcode {
    0x00 | 0x01 | 0x03 | 0x04 | 0x10..=0x16 | 0x23 | 0x33..=0x35 | 0x42 | 0x53 => 1
    0x44 | 0x50..=0x52 => 2
    0x30..=0x32 => 4
    0x20 | 0x21 | 0x40 | 0x41 | 0x43 | 0x45 | 0x46 => 5
    0x22 => 6
    0x02 => 9
    else => none
  }
}

fn plain_refusal(code: [u8]) -> InvalidCode? {
  var instructions = Map<Int, List<u8>>(), next = 0
  while next < code.size {
    size = size_of(code[next]) else return InvalidCode { address: next, defect: :unknown_opcode }
    bytes = code[next..].first_items(size)
    if bytes is [0x22 | 0x30..=0x32 | 0x40, 32..=255, ..] {
      return InvalidCode { address: next, defect: :level_too_deep }
    }

    if bytes.size < size { return InvalidCode { address: next, defect: :truncated } }
    if bytes is [0x50..=0x52, 0] { return InvalidCode { address: next, defect: :no_dimension } }
    instructions[next] = bytes
    next += size
  }

  if code is not [0x40, 0, ..] { return InvalidCode { address: 0, defect: :no_main_program } }
  for address, bytes in instructions {
    if target_defect(bytes, instructions) is some(defect) { return InvalidCode { address, defect } }
  }

  none
}

fn target_defect(bytes: [u8], instructions: Map<Int, List<u8>>) -> Defect? {
  if bytes[0] is not 0x20..=0x22 | 0x41 | 0x43 | 0x45 | 0x46 { return none }
  target = instructions.get(Int(bytes.load_le32(bytes.size - 4))) else return :not_an_instruction
  if bytes[0] is 0x20..=0x22 { return none }
  if target is not [0x40, 1..=31, ..] { return :not_a_procedure }
  if bytes[0] == 0x45 and target[2] != 0 { :routine_has_parameters } else { none }
}

fn refusal(code: [u8]) -> InvalidCode? {
  _ = Machine.new(code) catch e {
    return if e is InvalidCode(invalid) { invalid } else { none }
  }

  none
}

// Damages one program in many ways, and returns the defects that were found.
fn compare_damaged(seed: Int) -> Set<Defect> {
  var rng = random.new(seed), defects = Set<Defect>()
  intact = random_scope_program(seed)
  for _ in 0..100 {
    size = if rng.chance(0.1) { rng.between(1, 40) } else { intact.size }
    var code = copy intact[..size]
    code[rng.below(size)] = u8(rng.below(0x56))
    expect refusal(code) == plain_refusal(code)
    if refusal(code) is some(invalid) { defects.add(invalid.defect) }
  }

  defects
}

test "damaged code is refused exactly when it breaks a rule, and at the right address" (seed: Int) {
  _ = compare_damaged(seed)
}

test "random damage causes each defect that short code can have" {
  var defects = Set<Defect>()
  for seed in 0..30 { defects.add_all(compare_damaged(seed)) }
  expect Defect.all.filter(defect => not defects.has(defect)) == [:too_long]
}

test "each byte as an opcode is refused exactly when it breaks a rule" {
  code = concat([[0x40, 0, 0, 0, 0, u8(each(0..256))], List.filled(each(0, 8), u8(0))])
  expect refusal(code) == plain_refusal(code)
}

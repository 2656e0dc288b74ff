const main_begin: List<u8> = [0x40, 0, 0, 0, 0]

test "fields are little-endian, and targets become positions" {
  program = decode([
    0x40, 0, 2, 0x34, 0x12,
    0x02, 0xfe, 0xff, 0xff, 0xff, 0xff, 0xff, 0xff, 0xff,
    0x41, 19, 0, 0, 0,
    0x40, 31, 0, 0, 0,
    0x30, 7, 1, 2,
  ])

  expect program.addresses == [0, 5, 14, 19, 24, 28]
  expect program.instructions == [
    Instruction { opcode: :begin, count: 2, locals: 0x1234 },
    Instruction { opcode: :push, operand: -2 },
    Instruction { opcode: :call, operand: 3 },
    Instruction { opcode: :begin, level: 31 },
    Instruction { opcode: :load, level: 7, offset: 0x0201 },
    Instruction { opcode: :begin },
  ]
}

test "each opcode has a byte of its own" {
  opcode = each(Opcode.all)
  expect opcode_of_byte[opcode.byte] == opcode
}

test "code has to start with the main program" {
  expect decode([]) fails InvalidCode { address: 0, defect: :no_main_program }
  expect decode([0x00]) fails InvalidCode { address: 0, defect: :no_main_program }
  expect decode([0x40, 1, 0, 0, 0]) fails InvalidCode { address: 0, defect: :no_main_program }
}

fn defect_after_main(bytes: [u8]) -> Defect? {
  _ = decode(concat([main_begin, bytes])) catch e {
    expect e.address == main_begin.size
    return e.defect
  }

  none
}

test defect_after_main {
  [0xff]              => :unknown_opcode
  [0x30, 31, 0, 0]    => none
  [0x30, 32, 0, 0]    => :level_too_deep
  [0x20, 5, 0, 0, 0]  => none
  [0x20, 6, 0, 0, 0]  => :not_an_instruction
  [0x20, 10, 0, 0, 0] => :not_an_instruction
  [0x41, 0, 0, 0, 0]  => :not_a_procedure
  [0x41, 5, 0, 0, 0]  => :not_a_procedure
  [0x43, 5, 0, 0, 0]  => :not_a_procedure
  [0x46, 5, 0, 0, 0]  => :not_a_procedure
  [0x46, 6, 0, 0, 0]  => :not_an_instruction
}

test "an instruction that's cut short anywhere is refused" {
  opcode = each(Opcode.all)
  for size in 0..opcode.fields.sum(field => field.size) {
    expect defect_after_main(concat([[opcode.byte], List.filled(size, u8(0))])) == :truncated
  }
}

test "a routine has to be a procedure without parameters" {
  expect defect_after_main([0x45, 10, 0, 0, 0, 0x40, 1, 0, 0, 0]) is none
  expect defect_after_main([0x45, 10, 0, 0, 0, 0x40, 1, 1, 0, 0]) == :routine_has_parameters
  expect defect_after_main([0x45, 5, 0, 0, 0]) == :not_a_procedure
}

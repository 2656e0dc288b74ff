// The instruction set, and the decoder that checks a program's bytes before any of them runs.

import ./frames { Level, register_count }

// The kinds of field that can follow an opcode's byte. Each is little-endian, and only a number
// has a sign. An offset is a variable's place in its frame, and `locals` counts the variables that
// aren't parameters. A target is the address of an instruction.
pub table Field | size: Size {
  level         | 1
  count         | 1
  offset        | 2
  locals        | 2
  target        | 4
  number        | 8
}

// README.md says what each one does.
pub table Opcode | byte: u8 | fields: [Field] {
  halt           | 0x00     | []
  output         | 0x01     | []
  push           | 0x02     | [:number]
  drop           | 0x03     | []
  duplicate      | 0x04     | []
  add            | 0x10     | []
  subtract       | 0x11     | []
  multiply       | 0x12     | []
  divide         | 0x13     | []
  remainder      | 0x14     | []
  equal          | 0x15     | []
  less           | 0x16     | []
  jump           | 0x20     | [:target]
  jump_if_zero   | 0x21     | [:target]
  label          | 0x22     | [:level, :target]
  go_to          | 0x23     | []
  load           | 0x30     | [:level, :offset]
  store          | 0x31     | [:level, :offset]
  reference      | 0x32     | [:level, :offset]
  index          | 0x33     | []
  read           | 0x34     | []
  write          | 0x35     | []
  begin          | 0x40     | [:level, :count, :locals]
  call           | 0x41     | [:target]
  leave          | 0x42     | []
  procedure      | 0x43     | [:target]
  apply          | 0x44     | [:count]
  routine        | 0x45     | [:target]
  tail_call      | 0x46     | [:target]
  array          | 0x50     | [:count]
  element        | 0x51     | [:count]
  bounds         | 0x52     | [:count]
  copy           | 0x53     | []
}

// The fields that its opcode doesn't have are 0. No opcode has both a number and a target, so they
// share `operand`, and an instruction takes 16 bytes.
pub data Instruction {
  opcode: Opcode,
  level: Level = 0,
  count: u8 = 0,
  offset: u16 = 0,
  locals: u16 = 0,
  operand: Int = 0,
}

// A target here is an instruction's position in the list, and `addresses` has each one's place in
// the bytes. There's an extra `begin` at the end, so that no procedure can run off the list.
pub data Program { instructions: List<Instruction>, addresses: List<u32> }

pub table Defect         | message: Str {
  too_long               | "an address wouldn't fit in 32 bits"
  unknown_opcode         | "no instruction has this opcode"
  truncated              | "the code ends in the middle of an instruction"
  level_too_deep         | "there's no scope register for this level"
  no_main_program        | "the code has to start with a `begin` at level 0"
  not_an_instruction     | "the target isn't the start of an instruction"
  not_a_procedure        | "the target isn't a `begin` at level 1 or deeper"
  routine_has_parameters | "a routine can't have parameters, since a read gives it no arguments"
  no_dimension           | "an array's dimensions are counted from 1"
}

// The address is that of the instruction at fault.
pub data InvalidCode { address: Int, defect: Defect }

InvalidCode is Shown {
  fn text(self) -> Text { "invalid code at address {@address}: {@defect.message}" }
}

const opcode_of_byte = List.filled_by(256, byte => Opcode.all.first_where(it => it.byte == byte))

pub fn decode(code: [u8]) -> Program fails InvalidCode {
  claim never panics
  claim terminates
  claim if succeeds {
    is_runnable(result.instructions) and result.addresses.size == result.instructions.size
  }

  claim if succeeds { is_header_of(result.instructions[0], code) }

  end = u32.of(code.size) else fail InvalidCode { address: 1 << 32, defect: :too_long }
  var instructions = List<Instruction>(), addresses = List<u32>(), address = 0
  while address < code.size {
    invariant instructions.size <= address <= code.size
    invariant every done in instructions { done.opcode is not :array or done.count > 0 }
    invariant if instructions.first() is some(first) {
      first.opcode is not :begin or is_header_of(first, code)
    } else {
      address == 0
    }

    (instruction, size) = decode_one(code[address..]) catch defect {
      fail InvalidCode { address, defect }
    }

    instructions.push(instruction)
    addresses.push(u32(address))
    address += size
  }

  if instructions.first() is not some(Instruction { opcode: :begin, level: 0, .. }) {
    fail InvalidCode { address: 0, defect: :no_main_program }
  }

  for position in 0..instructions.size {
    invariant every done in 0..position { has_valid_fields(instructions[done], instructions) }

    if not instructions[position].opcode.fields.has(:target) { continue }
    target = find_target(instructions[position], instructions, addresses) catch defect {
      fail InvalidCode { address: addresses[position], defect }
    }

    instructions[position].operand = target
  }

  instructions.push(Instruction { opcode: :begin })
  addresses.push(end)
  Program { instructions, addresses }
}

// Returns the instruction that the bytes start with, and its size.
fn decode_one(bytes: [u8]) -> (Instruction, Size) fails Defect {
  require not bytes.is_empty()
  claim if succeeds { 1 <= result.1 <= bytes.size }
  claim if succeeds and result.0.opcode is :begin { is_header_of(result.0, bytes) }
  claim if succeeds and result.0.opcode is :array | :element | :bounds { result.0.count > 0 }

  opcode = opcode_of_byte[bytes[0]] else fail :unknown_opcode
  var instruction = Instruction { opcode }, at: Size = 1
  for done, field in opcode.fields {
    invariant if opcode is :begin {
      (done == 3 or at == 1 + done)
        and (done < 2 or bytes.get(2) == instruction.count)
        and (done < 3 or bytes.le16(3) == instruction.locals)
    }

    match field {
      :level => {
        level = bytes.get(at) else fail :truncated
        instruction.level = Level.of(level) else fail :level_too_deep
      }
      :count => instruction.count = bytes.get(at) else fail :truncated
      :offset => instruction.offset = bytes.le16(at) else fail :truncated
      :locals => instruction.locals = bytes.le16(at) else fail :truncated
      :target => instruction.operand = bytes.le32(at) else fail :truncated
      :number => instruction.operand = bytes.le_i64(at) else fail :truncated
    }

    at += field.size
  }

  if opcode is :array | :element | :bounds and instruction.count == 0 { fail :no_dimension }

  (instruction, at)
}

// Returns the position of the instruction at the address that `source` names.
fn find_target(source: Instruction, all: [Instruction], addresses: [u32]) -> Int fails Defect {
  require all.size == addresses.size

  position = addresses.partition_point(address => address < source.operand)
  if position == all.size or addresses[position] != source.operand { fail :not_an_instruction }

  target = all[position]
  if source.opcode is :call | :tail_call | :procedure | :routine
      and (target.opcode is not :begin or target.level == 0) {
    fail :not_a_procedure
  }

  if source.opcode is :routine and target.count > 0 { fail :routine_has_parameters }

  position
}

// What the processor relies on: that running can't get past the list, and that fields are valid.
pub spec fn is_runnable(all: [Instruction]) -> Bool {
  2 <= all.size <= 1 << 32
    and all[all.size - 1] == Instruction { opcode: :begin }
    and every instruction in all { has_valid_fields(instruction, all) }
}

pub spec fn has_valid_fields(instruction: Instruction, all: [Instruction]) -> Bool {
  match instruction.opcode {
    :jump | :jump_if_zero | :label => 0 <= instruction.operand < all.size
    :call | :tail_call | :procedure => is_procedure(instruction.operand, all)
    :routine => is_procedure(instruction.operand, all) and all[instruction.operand].count == 0
    :array => instruction.count > 0
    else => true
  }
}

pub spec fn is_procedure(position: Int, all: [Instruction]) -> Bool {
  0 <= position < all.size and all[position].opcode is :begin and all[position].level > 0
}

// A `begin` has the numbers of parameters and other variables that its bytes give.
spec fn is_header_of(begin: Instruction, bytes: [u8]) -> Bool {
  bytes.get(2) == begin.count and bytes.le16(3) == begin.locals
}

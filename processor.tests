import ./instructions { decode }
import ./tests/shorthand { assemble_shorthand }

// A processor that has run for so long that it only has `room` for that much more work.
fn worn(source: Str, room: Int) -> Processor {
  program = decode(assemble_shorthand(source))
  var processor = Processor.new(program.instructions, [], Limits {})
  processor.counted.variable_writes = work_limit - room
  processor
}

test "the counts run out at the same instruction, however the run is cut up" {
  room = each(0, 1, 5, (1 << 17) + 1)
  stride = each(1, 7, 1 << 56)
  var processor = worn("begin 0 0 0 | again: jump again", room)
  while processor.status is :ready { processor.run(stride) }
  expect processor.status == :trapped(:out_of_cycles) and processor.cycles().instructions == room
}

test "a run that has used its cycles is ready, even if the counts are full" {
  var processor = worn("begin 0 0 1 | push 1 | store 0 0 | halt", 3)
  processor.run(9, max_cycles: 1)
  processor.run(9, max_cycles: 0)
  expect processor.status is :ready and processor.position == 3
  processor.run(9, max_cycles: each(1, Size.largest()))
  expect processor.status == :trapped(:out_of_cycles) and processor.position == 3
}

test "the instruction that fills the counts is finished, and counted in full" {
  room = each(1, 2, 65537)
  var processor = worn("begin 0 0 0 | call p | p: begin 1 0 65535 | halt", room)
  processor.run(9)
  expect processor.status == :trapped(:out_of_cycles) and processor.position == 3
  expect processor.cycles().memory() == work_limit - room + 65536
}

test "no instruction starts after a large array has filled the counts" {
  room = each(4, 1 << 18, 1_000_005)
  var processor = worn("begin 0 0 0 | push 1 | push 1000000 | array 1 | halt", room)
  processor.run(9)
  expect processor.status == :trapped(:out_of_cycles) and processor.position == 4
  expect processor.cycles().memory() == work_limit - room + 1_000_002
}

test "a run that's cut into short batches by nearly full counts does all that it was allowed" {
  var processor = worn("begin 0 0 0 | again: jump again", each(1, 3) * max_instruction_work + 1)
  processor.run(9)
  expect processor.status is :ready and processor.cycles().instructions == 9
}

test longest_batch {
  1                        => 1
  20_000_000               => 1
  max_instruction_work     => 1
  max_instruction_work + 1 => 2
  work_limit               => 134_217_728
}

// Turns text into instruction bytes.
//
// A line has an instruction, such as `load 1 0`, and `;` starts a comment. `again:` names the
// address of the next instruction, and `total = 1 0` names any numbers, such as a variable's level
// and offset. A name can be used anywhere in the text, in place of the numbers that it stands for.
// A line ends at LF, at CR LF or at a lone CR.

pub module

must not panic
must terminate

import ./frames { register_count }
import ./instructions { Field, Opcode }

pub type Mistake =
  | unknown_instruction(Text)
  | unknown_name(Text)
  | invalid_name(Text)
  | repeated_name(Text)
  | not_a_number(Text)
  | wrong_operand_count(Int)  // This is how many the instruction takes.
  | out_of_range(Int)

Mistake is Shown {
  fn text(self) -> Text {
    match self {
      :unknown_instruction(word) => "there's no instruction called {word}"
      :unknown_name(word) => "{word} isn't defined"
      :invalid_name(word) => "'{word}' isn't a name"
      :repeated_name(word) => "{word} is already defined"
      :not_a_number(word) => "{word} isn't a 64-bit integer"
      :wrong_operand_count(count) => "this instruction takes {count.with_noun("number")}"
      :out_of_range(number) => "{number} is out of range"
    }
  }
}

// Lines are counted from 1.
pub data InvalidLine { line: Int, mistake: Mistake }

InvalidLine is Shown {
  fn text(self) -> Text { "line {@line}: {@mistake}" }
}

type Names = Map<Text, List<Int>>
data Statement { line: Int, opcode: Opcode, operands: List<Str> }

// Checks only the text. Whether the bytes are a valid program is up to the machine that loads them.
pub fn assemble(source: Str) -> List<u8> fails InvalidLine {
  // `lines` doesn't end a line at a lone CR.
  normalized = source.replace("\r\n", "\n").replace("\r", "\n")

  var names = Names(), statements = List<Statement>(), address = 0
  for index, text in normalized.lines() {
    invariant 0 <= address <= 9 * index

    line = index + 1
    words = text.cut(';').0.words().list()
    rest = define_names(edit names, words, address) catch mistake {
      fail InvalidLine { line, mistake }
    }

    word = rest.first() else continue
    opcode = Opcode.from_name(word)
      else fail InvalidLine { line, mistake: :unknown_instruction(word) }

    statements.push(Statement { line, opcode, operands: copy rest[1..] })
    address += 1 + opcode.fields.sum(field => field.size)
  }

  var code = List<u8>()
  for statement in statements {
    encode(edit code, statement, names) catch mistake {
      fail InvalidLine { line: statement.line, mistake }
    }
  }

  code
}

// Records any name that a line defines, and returns the rest of its words.
fn define_names(edit names: Names, words: [Str], address: Int) -> [Str] fails Mistake {
  if words is [name, "=", ..] {
    define(edit names, name, words[2..].map(parse_number))
    return words[..0]
  }

  if words is [first, ..] and first.strip_suffix(":") is some(name) {
    define(edit names, name, [address])
    return words[1..]
  }

  words
}

fn define(edit names: Names, name: Str, take numbers: List<Int>) fails Mistake {
  if not is_name(name) { fail :invalid_name(name) }
  if names.has(name) { fail :repeated_name(name) }
  names[name] = numbers
}

fn is_name(word: Str) -> Bool {
  word.get(0) is some(first) and (first.is_letter() or first == '_')
}

fn parse_number(word: Str) -> Int fails Mistake { word.to_int() else fail :not_a_number(word) }

fn encode(edit code: List<u8>, statement: Statement, names: Names) fails Mistake {
  fields = statement.opcode.fields
  var numbers = List<Int>()
  for word in statement.operands {
    if is_name(word) {
      // A name can stand for any amount of numbers, and one too many is enough to refuse the line.
      named = names.get(word) else fail :unknown_name(word)
      numbers.extend(named.first_items(fields.size + 1))
    } else {
      numbers.push(parse_number(word))
    }
  }

  if numbers.size != fields.size { fail :wrong_operand_count(fields.size) }

  code.push(statement.opcode.byte)
  for index, field in fields {
    number = numbers[index]
    if not fits(field, number) { fail :out_of_range(number) }
    code.extend(u64.wrap(number).le_bytes()[..field.size])
  }
}

fn fits(field: Field, number: Int) -> Bool {
  match field {
    :level => 0 <= number < register_count
    :count => u8.of(number) is not none
    :offset | :locals => u16.of(number) is not none
    :target => u32.of(number) is not none
    :number => true
  }
}

// The tests and the benchmark write a | for a line break, so that a short program fits on one line.
// This isn't a .tests file, since test/large.stet and the benchmark couldn't import one.
import ../assembler { assemble }

pub fn assemble_shorthand(source: Str) -> List<u8> { assemble(source.replace("|", "\n")) }

#!/bin/sh
# Adds the package to a new program, as a user would. There it runs README.md's example, prints the
# reports, and proves that none of the package's calls panics. That takes minutes, so the gate
# leaves it out.
set -eu

package=$(cd "$(dirname "$0")/.." && pwd)
folder=$(mktemp -d)
trap 'rm -rf "$folder"' EXIT

stet new "$folder/caller" tool empty > /dev/null
cd "$folder/caller"
stet add "$package" history/scopemachine > ../added 2>&1 || { cat ../added; exit 1; }

# `stet add` only warns of an unproved guard, and doesn't say which it is. Look for one that
# `stet check -v` lists for the added copy's processor.stet, but not for its scopemachine.stet.
if grep 'unproved' ../added; then exit 1; fi

# The example has to print what README.md says that it does.
sed -n '/^```stet$/,/^```$/{/^```/!p;}' "$package/README.md" > src/main.stet
printed=$(stet run src/main.stet)
grep -F "then prints \`$printed\`" "$package/README.md" || { echo "It printed: $printed"; exit 1; }

# Inside the package any record prints, so only a program that has added it can test this.
cat > src/printing.tests <<'END'
import history/scopemachine { Machine }
import history/scopemachine/assembler { assemble }

test "a chain prints on one line, with every field named" {
  var machine = Machine.new(assemble("begin 0 1 1\npush 1\npush 2\narray 1\nstore 0 1\nhalt"), [40])
  expect machine.run(100) == :halted
  expect "{machine.call_chain()}"
    == `[Frame { serial: 0, level: 0, enclosing: none, procedure: 0, `
      + `variables: [integer(40), array(ArrayId { frame: 0, place: 0 })], `
      + `arrays: [Array { bounds: [Bounds { lower: 1, upper: 2 }], elements: [unset, unset] }] }]`
}
END

# Every public type but Machine has to print, alone and in a list, including any that's added later.
for module in scopemachine scopemachine/assembler; do
  name=$(basename "$module")
  {
    echo "import history/$module"
    awk '/^pub (type|data|table) / && $3 != "Machine" { print $3 }' "$package/$name.stet" |
      while read -r type; do
        echo "test \"$type prints\" (one: $name.$type) { expect \"{[one]}\".contains(\"{one}\") }"
      done
  } > "src/${name}_types.tests"
done

stet test src

cat > src/strict.stet <<'END'
must not panic

import history/scopemachine { Limits, Machine }
import history/scopemachine/assembler { assemble }

pub fn describe(source: Str, arguments: [Int], limits: Limits, allowed: Size) -> Text {
  var machine = Machine.new(assemble(source), arguments, limits) catch e { return "{e}" }
  _ = machine.run(allowed, max_cycles: allowed)
  status = machine.run(allowed)
  "{status} {machine.address()} {machine.results()} {machine.cycles().memory()}"
    + " {machine.call_chain()} {machine.scope_chain()}"
    + " {machine.call_outline()} {machine.scope_outline()}"
}
END

cat > src/main.stet <<'END'
import history/scopemachine { Limits }
import ./strict

fn main() { Console.print(strict.describe("begin 0 0 0\nhalt", [], Limits {}, 9)) }
END

stet prove

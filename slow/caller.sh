#!/bin/sh
# Adds the package to a new program, as a user would, and proves there that none of its calls
# panics. That takes minutes, so the gate leaves it out.
set -eu

package=$(cd "$(dirname "$0")/.." && pwd)
folder=$(mktemp -d)
trap 'rm -rf "$folder"' EXIT

stet new "$folder/caller" tool empty > /dev/null
cd "$folder/caller"
stet add "$package" history/scopemachine

cat > src/strict.stet <<'END'
must not panic

import history/scopemachine { Limits, Machine }
import history/scopemachine/assembler { assemble }

pub fn describe(source: Str, arguments: [Int], limits: Limits, allowed: Size) -> Text {
  var machine = Machine.new(assemble(source), arguments, limits) catch e { return "{e}" }
  status = machine.run(allowed)
  "{status} {machine.address()} {machine.results()} {machine.cycles().memory()}"
    + " {machine.call_chain().size} {machine.scope_chain().size}"
}
END

cat > src/main.stet <<'END'
import history/scopemachine { Limits }
import ./strict

fn main() { Console.print(strict.describe("begin 0 0 0\nhalt", [], Limits {}, 9)) }
END

stet prove

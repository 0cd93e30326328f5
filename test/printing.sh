#!/bin/sh
# Prints answers from a separate program. The package's own tests can print types that it can't.
set -eu
package=$PWD
work=$(mktemp -d)
trap 'rm -rf "$work"' EXIT

stet new "$work/buyer" tool empty
cd "$work/buyer"
stet add "$package" local/rankdial

cat > src/main.stet <<'END'
import local/rankdial

fn main() {
  ranking = rankdial.rank([(2, 0), (0, 2)], item => item.0, item => item.1)
  Console.print("{ranking.crossings()}")
  for crossing in ranking.crossings() { Console.print("{crossing}\n{crossing.ties[0]}") }
}
END

stet run src/main.stet > printed
diff - printed <<'END'
[at 1/2, place 0: [0, 1] becomes [1, 0]]
at 1/2, place 0: [0, 1] becomes [1, 0]
place 0: [0, 1] becomes [1, 0]
END

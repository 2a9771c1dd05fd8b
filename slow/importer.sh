#!/bin/sh
# Checks that a program which imports the package can prove its own claims from the package's. A
# proof that passes here can fail there. Run this from the project's top.
set -eu

package=$PWD
folder=$(mktemp -d)
trap 'rm -rf "$folder"' EXIT
cd "$folder"

stet new . tool empty
stet add "$package" local/relayout
cat > src/main.stet <<'END'
import local/relayout { Item }

fn planned_duration(before: [Item], after: [Item], duration: Duration) -> Duration {
  claim if succeeds { result == duration }

  relayout.plan(before, after, duration).duration()
}

fn main() { Console.print("{planned_duration([], [], 1s)}") }
END

stet prove --time-limit none

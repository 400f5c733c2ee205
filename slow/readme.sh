#!/bin/sh
# Runs README.md's example in a new project, by the commands that README.md gives.
# With nothing cached it takes over a minute, so the gate leaves it out.
set -eu
package=$(cd "$(dirname "$0")/.." && pwd)
work=$(mktemp -d)
trap 'rm -rf "$work"' EXIT

stet new "$work/game" tool empty
cd "$work/game"
stet add "$package" games/lockstep
awk '/^```/ { inside = ($0 == "```stet"); next } inside' "$package/README.md" > src/main.stet
stet run src/main.stet > "$work/printed"
printf 'tick 3: 1 did jump\ntick 3: 1 did jump\n' | diff - "$work/printed"

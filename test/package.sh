#!/bin/sh
# Adds the library to a new project, as its users do, and runs README.md's example there.
set -eu

library=$(cd "$(dirname "$0")/.." && pwd)
cd "$(mktemp -d)"
trap 'rm -rf "$PWD"' EXIT

stet new . tool empty --name caller > /dev/null
stet add "$library" house/absentee
sed 's|^import absentee|import house/absentee|' "$library/example/demo.stet" > src/main.stet
stet run src/main.stet > out
grep -q '^sold to Ann for 190.00 ' out

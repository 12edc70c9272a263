#!/bin/sh
# Adds the library to a new project, as a user would, and runs README.md's example there.
set -eu

library=$PWD
folder=$(mktemp -d)
trap 'rm -rf "$folder"' EXIT
cd "$folder"

stet new user tool empty > /dev/null
cd user
stet add "$library" office/fair_rent
sed -n '/^```stet$/,/^```$/p' "$library/README.md" | grep -v '^```' > src/main.stet
stet run > out
grep -F 'Nook    Bo        500.00' out
grep -F 'Ann, you have Window for 500.00 a month.' out

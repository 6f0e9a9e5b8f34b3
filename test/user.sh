#!/bin/sh
# Releases README.md's examples as programs of their own, whose frame type this package never uses.
#
# Such a build checks the generic code again, with no help from the claims. So it fails if a guard
# there needs one, and has to redo the proofs if a `pub` function gains a `proved require`.
set -eu

package=$PWD
program=$(mktemp -d)
trap 'rm -rf "$program"' EXIT
cd "$program"

stet new . tool empty
stet add "$package" lab/framegc

# Prints README.md's block of this language with this number, counting from 1.
block() {
  awk -v fence="\`\`\`$1" -v wanted="$2" \
    '/^```/ { inside = $0 == fence && ++count == wanted; next } inside' "$package/README.md"
}

# Releases and runs an example, which has to print what README.md shows after it.
run_example() {
  block stet "$1" > src/main.stet
  stet release > report 2>&1 || { cat report; exit 1; }
  if grep '^Proved' report; then
    echo "a user's release had to prove this package's claims"
    exit 1
  fi

  out/main > printed
  block text "$1" | diff - printed
}

run_example 2
run_example 3
run_example 1

# A refusal can't be overlooked.
sed 's/\.or_fail()//' src/main.stet > careless
mv careless src/main.stet
if stet check > report 2>&1; then
  echo "a program that ignores what deliver returns was accepted"
  exit 1
fi
grep -q unused-value report || { cat report; exit 1; }

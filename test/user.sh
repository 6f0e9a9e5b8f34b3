#!/bin/sh
# Releases README.md's examples as programs of their own, whose frame type this package never uses.
#
# Such a build checks the generic code again, with no help from the claims. So it fails if a guard
# there needs one, and has to redo the proofs if a `pub` function gains a `proved require`.
set -eu

package=$PWD
program=$(mktemp -d)
trap 'rm -rf "$program"' EXIT
cd "$program"

stet new . tool empty
stet add "$package" lab/framegc

# Releases and runs the example with this number, counting from 1.
run_example() {
  awk -v wanted="$1" '/^```/ { inside = /stet/ && ++count == wanted; next } inside' \
    "$package/README.md" > src/main.stet
  stet release > report 2>&1 || { cat report; exit 1; }
  if grep '^Proved' report; then
    echo "a user's release had to prove this package's claims"
    exit 1
  fi

  out/main > printed
}

run_example 2
echo "archived 100 frames, and made 5 thumbnails" | diff - printed

run_example 3
echo "scan is jammed, so its limit goes up to 5" | diff - printed

run_example 1
cat > expected <<'END'
thumbnails holds 3 frames
shrank the pixels of frame 0
freed frame 0
shrank the pixels of frame 24
freed frame 24
shrank the pixels of frame 48
freed frame 48
END
diff expected printed

# A refusal can't be overlooked.
sed 's/\.or_fail()//' src/main.stet > careless
mv careless src/main.stet
if stet check > report 2>&1; then
  echo "a program that ignores what deliver returns was accepted"
  exit 1
fi
grep -q unused-value report || { cat report; exit 1; }

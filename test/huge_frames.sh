#!/bin/sh
# Runs support/huge_frames.stet in an optimized build. As a script of its own it would get a
# development build, in which its own frames overflow the stack before it calls this package.
set -eu

folder=$(mktemp -d)
trap 'rm -rf "$folder"' EXIT

stet build test/support/huge_frames.stet -o "$folder/huge_frames"
"$folder/huge_frames"

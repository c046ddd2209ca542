#!/bin/sh
# Most laptops have no AVX-512, and run other versions of the painting than this machine may. This
# optimizes same_frames.stet with and without it, and expects the same frames of both.
set -eu

built=$(mktemp -d)
trap 'rm -rf "$built"' EXIT

stet build test/same_frames.stet --no-avx512 -o "$built/narrow"
"$built/narrow"

stet build test/same_frames.stet -o "$built/widest"
"$built/widest"

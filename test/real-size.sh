#!/bin/sh
# The benchmark checks its own answers, in the largest region and over 20 million sessions.
set -e
folder=$(mktemp -d)
trap 'rm -rf "$folder"' EXIT
stet build bench/main.stet -o "$folder/bench"
"$folder/bench"

#!/bin/sh
set -e

# Runs requests of up to a million nodes through an optimized build, which replays each plan.
folder=$(mktemp -d)
trap 'rm -r "$folder"' EXIT
stet build bench/main.stet -o "$folder/bench"
"$folder/bench"

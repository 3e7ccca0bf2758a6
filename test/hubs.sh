#!/bin/sh
set -e

# Times quick plans beside hubs, in an optimized build. The limits are in bench/hubs.stet.
folder=$(mktemp -d)
trap 'rm -r "$folder"' EXIT
stet build bench/hubs.stet -o "$folder/hubs"
"$folder/hubs"

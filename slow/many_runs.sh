#!/bin/sh
# Runs test/real_changes.py in full, among 100,000 descriptors. It takes about two minutes.
#
#     stet build && slow/many_runs.sh tmp/main
set -eu

PROGRAM=$(realpath "$1")
export PROGRAM
script=$(realpath "$(dirname "$0")/../test/real_changes.py")
folder=$(mktemp -d)
trap 'rm -r "$folder"' EXIT
cd "$folder"
python3 "$script" --full

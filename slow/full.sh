#!/bin/sh
# Runs the scripts in test/ with as many contracts as may be open, which takes several minutes.
# Usage: slow/full.sh PROGRAM
set -e
scripts=$(realpath "$(dirname "$0")/../test")
PROGRAM=$(realpath "$1")
export PROGRAM PORT=${PORT:-8123}
folder=$(mktemp -d)
trap 'rm -r "$folder"' EXIT
mkdir "$folder/largest" "$folder/longest" "$folder/detours"
cd "$folder/largest" && "$scripts/largest.py" 200
cd "$folder/longest" && "$scripts/longest.py" 200 240
cd "$folder/detours" && "$scripts/detours.py" 200

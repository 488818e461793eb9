#!/bin/sh
# Runs test/largest.py with as many contracts as may be open, which takes a few minutes.
# Usage: slow/full.sh PROGRAM
set -e
script=$(realpath "$(dirname "$0")/../test/largest.py")
program=$(realpath "$1")
folder=$(mktemp -d)
trap 'rm -r "$folder"' EXIT
cd "$folder"
PROGRAM=$program PORT=${PORT:-8123} "$script" 200

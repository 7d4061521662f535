#!/bin/bash
# The largest year: each of 1,000 students meets and ranks all 200 advisers. It takes some minutes.
# Run it with PROGRAM set to the built relay's full path, and PORT to a free port.
set -e
script="$(cd "$(dirname "$0")/.." && pwd)/test/full_department.py"
folder="$(mktemp -d)"
trap 'rm -r "$folder"' EXIT
cd "$folder"
"$script" 1000

#!/bin/sh
# Runs the scripts in this folder, or just those named, on a new build. Each takes a few minutes and
# a few GB of memory, so `stet test --scripts` leaves them out.
set -e
cd "$(dirname "$0")/.."
stet build
export PROGRAM="$PWD/tmp/main" PORT="${PORT:-18080}"
export URL="http://127.0.0.1:$PORT"
folder=$(mktemp -d)
trap 'rm -r "$folder"' EXIT

[ $# -gt 0 ] || set -- slow/*.stet
for script in "$@"; do
  stet build "$script" --dev -o "$folder/script"
  (cd "$(mktemp -d "$folder/run.XXXXXX")" && "$folder/script")
  echo "$script passed"
done

#!/bin/sh
# Runs test/restore.py on a backup that an earlier commit's build made. By default, that's the last
# one with no steps for a restore. Run `stet build` first.
set -eu
project=$(cd "$(dirname "$0")/.." && pwd)
scratch=$(mktemp -d)
trap 'rm -rf "$scratch"' EXIT
git -C "$project" archive "${1:-ff5c10d}" | tar -x -C "$scratch"
cd "$scratch"
stet build

unset DATABASE_URL
export EARLIER_PROGRAM="$scratch/tmp/main" PROGRAM="$project/tmp/main" PORT="${PORT:-8099}"
DATA=restored "$project/kit/bin/with-database" "$project/test/restore.py"

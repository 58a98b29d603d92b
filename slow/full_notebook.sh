#!/bin/sh
# Runs test/full_notebook.py with both quotas used up, which takes too long for the gate.
# Run `stet build` first. Each run gets a new development database.
set -eu
project=$(cd "$(dirname "$0")/.." && pwd)
scratch=$(mktemp -d)
trap 'rm -rf "$scratch"' EXIT
cd "$scratch"

unset DATABASE_URL
export PROGRAM="$project/tmp/main" PORT="${PORT:-8099}"
DATA=choice "$project/kit/bin/with-database" "$project/test/full_notebook.py" --full
DATA=lapse "$project/kit/bin/with-database" "$project/test/full_notebook.py" --full --lapse

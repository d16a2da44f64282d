#!/bin/sh
# most-lines.sh PROGRAM [PARTS]: runs test/largest.py with the most lines that a project can have,
# spread over PARTS parts, on a database of its own. It takes a few minutes.
set -e
top=$(cd "$(dirname "$0")/.." && pwd)
PROGRAM=$(realpath "$1")
work=$(mktemp -d)
trap 'rm -rf "$work"' EXIT
cd "$work"
export PROGRAM PORT="${PORT:-8099}" LINE_COUNT=10000 PARTS="${2:-10000}"
URL="http://127.0.0.1:$PORT" "$top/kit/bin/with-database" "$top/test/largest.py"

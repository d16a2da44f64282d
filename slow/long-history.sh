#!/bin/sh
# long-history.sh PROGRAM: runs long-history.py on a database of its own. It takes several minutes.
set -e
top=$(cd "$(dirname "$0")/.." && pwd)
PROGRAM=$(realpath "$1")
work=$(mktemp -d)
trap 'rm -rf "$work"' EXIT
cd "$work"
export PROGRAM PORT="${PORT:-8099}" PYTHONPATH="$top/test"
URL="http://127.0.0.1:$PORT" "$top/kit/bin/with-database" python3 -u "$top/slow/long-history.py"

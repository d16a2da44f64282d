#!/bin/sh
# no-statistics.sh PROGRAM: runs test/no-statistics.py with every revision sent, for 30 revisions of
# 10,000 parts and then 99 of 3,000, each on a database of its own. It takes several minutes.
set -e
top=$(cd "$(dirname "$0")/.." && pwd)
PROGRAM=$(realpath "$1")
work=$(mktemp -d)
trap 'rm -rf "$work"' EXIT
cd "$work"
export PROGRAM PORT="${PORT:-8099}" SEND_ALL=1
export URL="http://127.0.0.1:$PORT"
DATA=large PARTS=10000 REVISIONS=30 "$top/kit/bin/with-database" "$top/test/no-statistics.py"
DATA=long PARTS=3000 REVISIONS=99 "$top/kit/bin/with-database" "$top/test/no-statistics.py"

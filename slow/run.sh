#!/bin/sh
# run.sh PROGRAM [CHECK…]: runs the checks that are too slow for the gate, or just those that are
# named. Each takes several minutes.
#   most-lines      test/largest.py with the most lines that a project can have, spread over $PARTS
#                   parts, or else 10,000
#   many-revisions  many-revisions.py
#   no-statistics   test/no-statistics.py with every revision sent, for 30 revisions of 10,000 parts
#                   and then 99 of 3,000
set -e
top=$(cd "$(dirname "$0")/.." && pwd)
PROGRAM=$(realpath "$1")
shift
[ $# -gt 0 ] || set -- most-lines many-revisions no-statistics
work=$(mktemp -d)
trap 'rm -rf "$work"' EXIT
cd "$work"
export PROGRAM PORT="${PORT:-8099}" PYTHONPATH="$top/test"
export URL="http://127.0.0.1:$PORT"

# Runs a script on a database of its own, with the settings that follow its name.
run() {
  script=$1
  shift
  env DATA="$(mktemp -d "$work/XXXXXX")" "$@" "$top/kit/bin/with-database" python3 -u "$top/$script"
}

for check; do
  case $check in
    most-lines) run test/largest.py LINE_COUNT=10000 PARTS="${PARTS:-10000}" ;;
    many-revisions) run slow/many-revisions.py ;;
    no-statistics)
      run test/no-statistics.py SEND_ALL=1 PARTS=10000 REVISIONS=30
      run test/no-statistics.py SEND_ALL=1 PARTS=3000 REVISIONS=99
      ;;
    *) echo "run.sh: there's no check named $check" >&2; exit 2 ;;
  esac
done

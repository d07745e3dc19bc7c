#!/usr/bin/env bash
# Runs README.md's example, and checks that it prints what README.md shows.
set -e
project=$(dirname "$0")/..

coproc collector { exec "$PROGRAM" --records "127.0.0.1:$PORT" --reports "127.0.0.1:$PORT"; }
trap "kill $collector_PID" EXIT
read -r -t 30 _ <&"${collector[0]}"

python3 -c 'import sys; sys.stdout.buffer.write(bytes.fromhex(sys.stdin.read()))' \
  < <(sed 's/#.*//' "$project/demo/pathfinder.hex") > "/dev/udp/127.0.0.1/$PORT"
ask() { (exec 3<>"/dev/tcp/127.0.0.1/$PORT"; echo "$*" >&3; sed -E '/^(ok|error)/q' <&3); }

for _ in {1..100}; do
  if [ "$(ask tasks 7 | tail -1)" = ok ]; then break; fi
  sleep 0.1
done

diff <(ask worst 7 1; ask causes 7) <(sed -n '/^task 1 /,/^ok$/p' "$project/README.md")
diff <(ask causes 7) <(ask causes 7 1)

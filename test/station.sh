#!/bin/sh
# Runs the built server with the simulated gateway in real time, and then at its largest sizes.
set -e
paddock() { "$PROGRAM" --port "$PORT" "$@"; }

# Waits up to a minute for a command to succeed.
eventually() {
  for _ in $(seq 300); do
    if "$@"; then return; fi
    sleep 0.2
  done
  echo "gave up on: $*" >&2
  paddock status >&2
  return 1
}

has_lines() { [ "$(paddock status | grep -c "$2")" -eq "$1" ]; }

reports_what_was_aired() {
  aired=$(awk '/ ms, / { total += $(NF - 2) } END { printf "%.3f", total / 1000 }' gateway.log)
  has_lines 1 "^spent ${aired}s of 360.000s"
}

trap 'kill -KILL $server $gateway 2>/dev/null || true' EXIT
"$PROGRAM" --port "$PORT" serve --allowance 6m &
server=$!
"$PROGRAM" --port "$PORT" status > /dev/null

seq 982000000000001 982000000000200 > ewes.txt
seq 982000000100001 982000000100060 > rams.txt
paddock send 1 ewes.txt
paddock send 2 rams.txt
"$PROGRAM" --port "$PORT" gateway --gate 1=2 --gate 2=9 --out yards > gateway.log &
gateway=$!
eventually has_lines 2 ' yes$'
cmp ewes.txt yards/gate-1.txt
cmp rams.txt yards/gate-2.txt

# A list that differs by a few tags goes as changes, whatever its order.
seq 982000000000026 982000000000240 > ewes.txt
sort -r ewes.txt > race.txt
paddock send 1 race.txt
eventually has_lines 1 ' 215/215  *65/65 .* yes$'
cmp ewes.txt yards/gate-1.txt

eventually reports_what_was_aired

# An order that lies in a paused gateway's socket never goes on the air.
lines=$(wc -l < gateway.log)
kill -STOP $gateway
paddock send 1 rams.txt
eventually has_lines 0 "^spent ${aired}s"
sleep 6
kill -CONT $gateway
eventually grep -q 'dropped' gateway.log
sed -n "$((lines + 1))p" gateway.log | grep 'dropped as too late$'
kill $gateway

# The longest list is taken, and one more tag is refused.
seq 982000000000001 982000000100000 > longest.txt
paddock send 255 longest.txt
(cat longest.txt; echo 982000000100001) > too-long.txt
if paddock send 255 too-long.txt; then exit 1; fi

# A list of that length goes as changes too, if there are fewer of them.
seq 982000000000061 982000000100060 > with-rams.txt
paddock send 2 with-rams.txt
has_lines 1 ' 0/100000  *0/99940 '

# Every gate has a list, and they all call at once.
for gate in $(seq 0 254); do paddock send "$gate" longest.txt > /dev/null; done
"$PROGRAM" --port "$PORT" gateway $(seq -f '--gate %g=3' 0 255) > gateway.log &
gateway=$!
eventually grep -q acknowledged gateway.log
has_lines 256 '/100000 '
paddock status | grep -c ' in [0-9]*h'

# They're all retired, while frames may be on their way, and stay so after a crash.
kill $gateway
wait $gateway || true
for gate in $(seq 0 255); do [ "$(paddock retire "$gate")" = "gate $gate is retired" ]; done
has_lines 0 '^[0-9]'
kill -KILL $server
wait $server || true
"$PROGRAM" --port "$PORT" serve --allowance 6m &
server=$!
eventually has_lines 1 'share 180.000s'
has_lines 0 '^[0-9]'

kill $server
wait $server

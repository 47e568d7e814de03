#!/bin/sh
# Runs the built program, $PROGRAM, on a whole platform's evening: 20 servers, 200 old episodes,
# and 60 new ones that open together, on a network that loses a tenth of its messages.
set -eu

rows() {
  separator=
  for n in $(seq "$2"); do
    printf '%s' "$separator"
    "$1" "$n"
    separator=,
  done
}

server() {
  printf '{"name": "s%d", "disk_mb": 2000, ' "$1"
  printf '"transfer_kb_per_second": 2000, "readers_per_second": 500}\n'
}

episode() {
  day=$(($1 <= 60 ? 8 : 1))
  printf '{"title": "e%d", "release": "2027-01-0%d 23:00", ' "$1" "$day"
  printf '"panels": %d, "panel_kb": 500, "past_readers": [%d]}\n' $((40 + $1 % 50)) $((3000000 / $1))
}

cat > evening.json <<END
{"start": "2027-01-08 20:00", "end": "2027-01-09 03:00", "network": {"loss_percent": 10},
 "servers": [$(rows server 20)], "episodes": [$(rows episode 260)]}
END

expect_text() {
  grep -qF -- "$2" "$1" || { echo "expected '$2', but got: $(tail -n 5 "$1")"; exit 1; }
}

"$PROGRAM" evening.json --events > first
expect_text first 'Ready at release: 60 of 60'
expect_text first 'Readers turned away: 0 of'

"$PROGRAM" evening.json --events > second
cmp first second

# The same evening with a minimum of two, and with the servers at three sites, one of which loses
# ten of its eleven servers for an hour.
outage() {
  printf '{"server": "s%d", "kind": "crash", ' $((10 + $1 % 10))
  printf '"from": "2027-01-09 01:00", "until": "2027-01-09 02:00"}'
}

sed -e 's/"s[1-5]",/& "site": "seoul",/g; s/"s[6-9]",/& "site": "daegu",/g' \
  -e 's/"s[12][0-9]",/& "site": "busan",/g; s/"disk_mb": 2000/"disk_mb": 4000/g' \
  -e "s/\"network\"/\"min_copies\": 2, \"outages\": [$(rows outage 10)], &/" \
  evening.json > sites.json

"$PROGRAM" sites.json > third
expect_text third 'Ready at release: 60 of 60'
expect_text third 'Readers turned away: 0 of'
expect_text third 'Below minimum at end: 0 of 260'

# The first evening again, with three servers drained an hour before the releases, and five more as
# they fade.
sed -e 's/"s[1-3]",/& "drain_from": "2027-01-08 22:00",/g; s/"disk_mb": 2000/"disk_mb": 4000/g' \
  -e 's/"s1[1-5]",/& "drain_from": "2027-01-09 00:30",/g' evening.json > drains.json

"$PROGRAM" drains.json > fourth
expect_text fourth 'Ready at release: 60 of 60'
expect_text fourth 'Readers turned away: 0 of'
test "$(grep -c '^Drain of s[0-9]*: empty since' fourth)" = 8

code=0
"$PROGRAM" missing.json 2> error || code=$?
test "$code" = 2
expect_text error 'no such file or folder'

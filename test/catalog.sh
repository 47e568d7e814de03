#!/bin/sh
# Runs the built program, $PROGRAM, on a hit that opens in half an hour beside a large catalog, none
# of which draws one reader a second.
set -eu

# Takes the number of old episodes that are read, and the number that aren't.
scenario() {
  awk -v read="$1" -v unread="$2" '
    function episode(title, release, readers) {
      printf "{\"title\": \"%s\", \"release\": \"2027-01-%s\", ", title, release
      printf "\"panels\": 80, \"panel_kb\": 500, \"past_readers\": [%d]}\n", readers
    }

    # The first opened at 15:00, and each of the others a minute before the last.
    function opened(n,  at) {
      at = 8 * 1440 + 15 * 60 - n
      return sprintf("%02d %02d:%02d", at / 1440, at % 1440 / 60, at % 60)
    }

    BEGIN {
      print "{\"start\": \"2027-01-08 20:00\", \"end\": \"2027-01-08 20:40\", \"servers\": ["
      for (n = 0; n < 10; n++) {
        printf "%s{\"name\": \"s%d\", \"disk_mb\": 50000, ", n ? "," : "", n
        print "\"transfer_kb_per_second\": 2000, \"readers_per_second\": 200}"
      }

      print "], \"episodes\": ["
      for (n = 0; n < read + unread; n++) {
        episode("old" n, opened(n), n < read ? 200000 : 0)
        printf ","
      }

      episode("hit", "08 20:30", 1000000)
      print "]}"
    }'
}

scenario 2000 0 > read.json
scenario 600 2000 > unread.json

for name in read unread; do
  for seed in 1 2 3 4 5; do "$PROGRAM" $name.json --seed $seed > $name-$seed.out & done
  wait
  for seed in 1 2 3 4 5; do
    grep -q '^hit .* 10 of 10 .* ready$' $name-$seed.out &&
      grep -q '^Readers turned away: 0 of' $name-$seed.out ||
      { echo "$name.json, seed $seed: $(grep -E '^(hit|Readers)' $name-$seed.out)"; exit 1; }
  done
done

#!/bin/sh
# Asks the built program, $PROGRAM, for more reviews at once than its limit on open files has room
# for. An argument sets how many seconds a review takes.
set -eu

check_nobody_is_delayed() {
  if grep -m 1 review_delayed notices; then
    echo "a healthy reviewer was blamed"
    exit 1
  fi
}

echo '{}' > rules.json
printf '#!/bin/sh\nsleep %s\necho approved\n' "${1:-1}" > review
chmod +x review
for number in $(seq 500); do
  printf '{"type":"apply","id":"%s","names":["Noor %s"]}\n' "$number" "$number"
done > requests

ulimit -n 1024
"$PROGRAM" --desk desk --rules rules.json --reviewer ./review --reviews 500 < requests > notices
test "$(grep -c '"type":"awarded"' notices)" = 500
check_nobody_is_delayed

# Wherever in a start the room runs out, the decisions are those of a run that had plenty. Names
# are contested, so some reviews are stopped while others wait for room.
printf '#!/bin/sh\nread -r name\nsleep 0.0${name##* }\necho approved\n' > review
for number in $(seq 40); do
  printf '{"type":"apply","id":"%s","names":["Noor %s","Oasis %s"]}\n' \
    "$number" $((number % 17)) $((number % 7))
done > requests

for limit in 1024 $(seq 39 -1 28); do
  ulimit -n "$limit"
  "$PROGRAM" --desk "desk$limit" --rules rules.json --reviewer ./review --reviews 80 \
    < requests > notices
  check_nobody_is_delayed
  grep -v '"type":"waiting"' notices | sort > "decisions$limit"
  diff decisions1024 "decisions$limit"
done
test "$(wc -l < decisions1024)" = 40

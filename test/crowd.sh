#!/bin/sh
# Asks the built program, $PROGRAM, for more reviews at once than its limit on open files has room
# for. An argument sets how many seconds a review takes.
set -eu

echo '{}' > rules.json
printf '#!/bin/sh\nsleep %s\necho approved\n' "${1:-1}" > review
chmod +x review
for number in $(seq 500); do
  printf '{"type":"apply","id":"%s","names":["Noor %s"]}\n' "$number" "$number"
done > requests

ulimit -n 1024
"$PROGRAM" --desk desk --rules rules.json --reviewer ./review --reviews 500 < requests > notices
test "$(grep -c '"type":"awarded"' notices)" = 500
if grep -m 1 review_delayed notices; then
  echo "a healthy reviewer was blamed"
  exit 1
fi

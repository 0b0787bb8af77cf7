#!/bin/sh
# Tests the built program, $PROGRAM, with real reviewers and pipes. It runs in an empty folder.
set -eu

# Waits up to twenty seconds for a command to succeed.
wait_for() {
  for _ in $(seq 200); do
    if "$@"; then return; fi
    sleep 0.1
  done
  echo "still not true: $*"
  exit 1
}

is_gone() { ! kill -0 "$(cat "$1")" 2> /dev/null; }

echo '{"same_spellings": [["u", "oo", "ou"]], "ignored_words": ["llc"]}' > rules.json

# Reviews for "slow" last until the file go exists, and those for "hung" never end.
cat > review <<'END'
#!/bin/sh
read -r name
read -r id
case $id in
  slow) until [ -e go ]; do sleep 0.05; done ;;
  hung) sleep 60 & echo $! > hung.new; mv hung.new hung.pid; wait ;;
esac
case $name in
  *Royal*) echo "refused: needs consent" ;;
  *) echo approved ;;
esac
END
chmod +x review

mkfifo requests
"$PROGRAM" --desk desk --rules rules.json --reviewer ./review < requests > notices &
worker=$!
trap 'kill $worker 2> /dev/null || true' EXIT
exec 3> requests

echo '{"type":"apply","id":"slow","names":["Royal Falcon","Noor"]}' >&3
echo '{"type":"apply","id":"quick","names":["Nour LLC","واحة"]}' >&3
wait_for grep -qF '"id":"quick","name":"Nour LLC","obstacles":["earlier_fallback"]' notices
touch go
wait_for grep -qF '"awarded","id":"slow","name":"Noor"' notices
wait_for grep -qF '"awarded","id":"quick","name":"واحة"' notices

# A withdrawal stops the review, along with what it started.
echo '{"type":"apply","id":"hung","names":["Pearl"]}' >&3
wait_for test -e hung.pid
echo '{"type":"withdraw","id":"hung"}' >&3
wait_for is_gone hung.pid

if "$PROGRAM" --desk desk --rules rules.json --reviewer ./review < /dev/null; then
  echo "a second worker opened the desk"
  exit 1
fi

status=0
"$PROGRAM" --desk desk --list > held || status=$?
test $status = 1
test ! -s held

# A kill stops the reviews too, and the next run carries on with the same line and the same awards.
rm hung.pid
echo '{"type":"apply","id":"second","names":["Noor LLC","Royal Dune","Dune"]}' >&3
wait_for grep -qF '"awarded","id":"second","name":"Dune"' notices
printf '#!/bin/sh\nsleep 60 & echo $! > hung.new; mv hung.new hung.pid; wait\n' > review.new
chmod +x review.new
mv review.new review
echo '{"type":"apply","id":"third","names":["Dune LLC","Pearl"]}' >&3
wait_for test -e hung.pid
kill -KILL $worker
wait $worker || true
exec 3>&-
wait_for is_gone hung.pid

# The list has the three awards, and says that someone still waits.
status=0
"$PROGRAM" --desk desk --rules missing --reviewer ./missing --list > held || status=$?
test $status = 3
test "$(cut -d '"' -f 12 held | tr '\n' ' ')" = "Noor واحة Dune "

printf '#!/bin/sh\necho approved\n' > review
"$PROGRAM" --desk desk --rules rules.json --reviewer ./review < /dev/null > notices
grep -qF '"awarded","id":"third","name":"Pearl"' notices

# However its path is wrong, a reviewer that can never start isn't taken for one that's slow.
echo '{"type":"apply","id":"late","names":["Creek"]}' > more
ln -s loop loop
for reviewer in ./missing ./rules.json ./desk ./review/ ./review/run ./loop "./$(printf %0300d 0)"; do
  status=0
  "$PROGRAM" --desk desk --rules rules.json --reviewer "$reviewer" < more > notices 2> errors || status=$?
  test $status = 2 || { echo "$reviewer: exited with $status"; exit 1; }
  grep -qF "the reviewer won't start" errors
done

# Added names keep their place when a run stops before any review.
cat > more <<'END'
{"type":"apply","id":"echo approved #1","names":["Pearl"]}
{"type":"apply","id":"echo approved #2","names":["Noor"]}
{"type":"add_name","id":"echo approved #1","name":"Nour LLC"}
{"type":"withdraw_name","id":"echo approved #1","name":"Pearl"}
{"type":"add_name","id":"echo approved #2","name":"Oasis"}
END
cat > expected <<'END'
{"type":"waiting","id":"echo approved #1","name":"Nour LLC","obstacles":["review"],"passed_over":[{"name":"Pearl","why":"withdrawn"}]}
{"type":"waiting","id":"echo approved #2","name":"Noor","obstacles":["review","earlier_choice"],"passed_over":[]}
END
status=0
"$PROGRAM" --desk added --rules rules.json --reviewer ./missing < more > notices || status=$?
test $status = 2
diff expected notices

cat >> expected <<'END'
{"type":"awarded","id":"echo approved #1","name":"Nour LLC","passed_over":[{"name":"Pearl","why":"withdrawn"}]}
{"type":"waiting","id":"echo approved #2","name":"Oasis","obstacles":["review"],"passed_over":[{"name":"Noor","why":"taken"}]}
{"type":"awarded","id":"echo approved #2","name":"Oasis","passed_over":[{"name":"Noor","why":"taken"}]}
END
"$PROGRAM" --desk added --rules rules.json --reviewer sh --reviews 1 < /dev/null > notices
diff expected notices

# Input that can't be read isn't taken for input that has ended.
status=0
"$PROGRAM" --desk other --rules rules.json --reviewer ./review < . 2> errors || status=$?
test $status = 1
grep -qF "the input can't be read" errors

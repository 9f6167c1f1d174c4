#!/bin/sh
# Tests the built program, $PROGRAM, with real files, inotify and signals. It runs in an empty folder.
set -eu

# It's about noon in this time zone, so the day can't end during the test.
export TZ="NOON$(($(date -u +%-H) - 12))"

instruction() { echo "{\"id\":\"$1\",\"payee\":\"Ann\",\"amount\":$2}"; }

# send FOLDER ID AMOUNT
send() {
  mkdir -p "office/spool/$1"
  instruction "$2" "$3" > "office/spool/$1/$2"
}

paid() { cat office/outbox/* | sed 's/.*"id":"\([^"]*\)".*/\1/' | xargs; }

# Waits up to 20 seconds for the outbox to hold these ids, in this order.
expect_paid() {
  for _ in $(seq 200); do
    if [ "$(paid)" = "$1" ]; then return; fi
    sleep 0.1
  done
  echo "expected '$1' in the outbox, but got '$(paid)'"
  exit 1
}

send 2 a 60
send 1 b 50
send 3 c 50
mkfifo office/spool/1/pipe
echo nonsense > "office/spool/1/$(printf 'not\377utf8')"
"$PROGRAM" round office --cap 100
expect_paid "b c"
test "$(ls office/rejected | wc -l)" = 2

"$PROGRAM" watch office --cap 100 --gather 100ms &
watcher=$!
trap 'kill $watcher 2> /dev/null || true' EXIT
"$PROGRAM" cap office 1000
expect_paid "b c a"
if "$PROGRAM" round office --cap 100; then echo "a second copy ran"; exit 1; fi

# These arrive within a tick of the clock, so only the watch knows their order.
for id in z y x; do instruction $id 1 > office/spool/1/$id; done
expect_paid "b c a z y x"

# A half-written file is left alone while a round takes one from a new folder.
exec 3> office/spool/1/slow
printf '{"id":"slow",' >&3
send 7/new/deep d 1
expect_paid "b c a z y x d"
echo '"payee":"Ann","amount":1}' >&3
exec 3>&-
expect_paid "b c a z y x d slow"

instruction linked 1 > elsewhere
ln elsewhere office/spool/1/linked
expect_paid "b c a z y x d slow linked"

# A file in a folder that was made while the watch was stopped doesn't get the folder's place.
kill -STOP $watcher
mkdir office/spool/1/today
send 1 first 1
sleep 0.1
send 1/today second 1
kill -CONT $watcher
expect_paid "b c a z y x d slow linked first second"

kill -TERM $watcher
status=0
wait $watcher || status=$?
trap - EXIT
test $status = 143  # This is how the shell reports SIGTERM.
"$PROGRAM" status office | grep -q 'cap 1000.00, released 168.00, room 832.00'

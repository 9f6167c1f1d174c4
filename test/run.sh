#!/bin/sh
# Tests the built program, $PROGRAM, with real files. It runs in an empty folder.
set -eu

# send PRIORITY ID AMOUNT
send() {
  mkdir -p "office/spool/$1"
  echo "{\"id\":\"$2\",\"payee\":\"Ann\",\"amount\":$3}" > "office/spool/$1/$2"
}

paid() { cat office/outbox/* | sed 's/.*"id":"\([^"]*\)".*/\1/' | xargs; }

send 2 a 60
send 1 b 50
send 3 c 50
mkfifo office/spool/1/pipe
echo nonsense > "office/spool/1/$(printf 'not\377utf8')"
"$PROGRAM" round office --cap 100
test "$(paid)" = "b c"
test "$(ls office/rejected | wc -l)" = 2

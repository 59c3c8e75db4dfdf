#!/bin/sh
# Runs scenes far larger than a film needs: 200 messages, a draft of 4,000 characters, and the
# longest waits.
set -eu

awk 'BEGIN {
  print "words: worry latte"
  for (n = 1; n <= 200; n++) {
    print "draft: You were late " n " times, so why should I be the one who is sorry?"
    print "draft: I was late " n " times, so I should be the one who is sorry."
    print "send " n * 2000
  }
}' > many
"$PROGRAM" many --svg many.svg --log many.csv
test "$(grep -c '^[0-9]*000,[0-9.]*,send,"I was late' many.csv)" = 200

middle=$(awk 'BEGIN { for (n = 0; n < 400; n++) printf " and so on" }')
printf 'draft: First%s\ndraft: Once%s again\nsend 999999999\n' "$middle" "$middle" > long
"$PROGRAM" long --svg long.svg --log long.csv
test "$(tail -n 1 long.csv)" = "999999999,41666666.625,send,Once$middle again,,script"

printf 'start 9\ndraft: First\nhold for 999000000\ndraft 999999999: Once%s\nhold for 999999999\n' \
  "$middle" > directed
"$PROGRAM" directed --svg directed.svg --log directed.csv
test "$(sed -n 2p directed.csv | cut -d , -f 1)" = 9
test "$(tail -n 2 directed.csv | cut -d , -f 1 | tr '\n' ' ')" = "999999998 999999999 "

# The dots are there for the whole of a long draft, and then before each of many messages.
{
  printf 'dots for 999999999\nreceive 0: Well?\ndraft: Once%s\n' "$middle"
  printf 'dots for 999999999\nreceive 999990000: Well?\n'
  awk 'BEGIN { for (n = 1; n <= 1000; n++) print "dots for 5\nreceive " 999990000 + 9 * n ": ?" }'
} > dotted
"$PROGRAM" dotted --svg dotted.svg --log dotted.csv 2> notes
test "$(sed -n 3p dotted.csv)" = '0,0.000,dots,,,script'
test "$(grep -c ',dots,' dotted.csv)" = 1001
test "$(cut -d ' ' -f 3,7 notes | tr '\n' ' ')" = '1: 0 4: 999990000 '

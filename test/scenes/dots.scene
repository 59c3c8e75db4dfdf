# The dots come first, back to back, on a send and a start, and above a field that grows and scrolls.
fps: 8
words: worry
mood: angry

dots for 999999999
receive 20: Well?
dots for 20
receive 40: I waited for an hour, and then for another, and then I walked home in the rain.
dots for 1
receive 45: Alone.
draft: so sorry
send 100
dots for 60
receive 120: Are you?
start 130
draft: WWWWWWWWW WWWWWWWWW WWWWWWWWW WWWWWWWWW WWWWWWWWW WWWWWWWWW
hold for 10
dots for 130
receive 260: Stop typing.
send 280

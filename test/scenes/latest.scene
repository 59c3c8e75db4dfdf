# The shortest frames, at the latest times, leave the least room for rounding.
fps: 1000
words: worry

dots for 2
receive 999990000: Well?
draft: so sorry
send 999999998
dots for 1
receive 999999999: Too late

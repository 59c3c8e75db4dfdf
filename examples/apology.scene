# Alex missed the opening night.
contact: Robin
fps: 24
layout: qwerty
words: worry, prod, kissed

receive 0: I kept a seat for you.
dots for 24
receive 36: Front row. It had your name on it and everything.

# Alex's thumbs come down on frame 96, and the angry draft stays up for three seconds.
mood: angry
start 96
draft: You know what my work is like
hold for 72
draft:
mood: nervous
draft: I'm sorry you feel that I missed your big night
hold for 84
draft: I'm sorry that I missed your big night
hold for 72
# Robin starts typing while Alex is still staring at that.
dots for 48
receive 900: Are you even going to answer?
mood: sad
draft: I'm so sorry that I missed your big night. I was scared.
hold for 96
send 1290

# This one is finished on the cut to Alex's face.
mood: nervous
start 1330
draft 1400: I love you
hold for 72
draft: I'm proud of you
hold for 60
send 1680

dots for 60
receive 1770: There's a matinee on Sunday 🎭

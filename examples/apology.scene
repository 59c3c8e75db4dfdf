# Alex missed the opening night.
contact: Robin
fps: 24
layout: qwerty
words: worry, prod, kissed

receive 0: I kept a seat for you.
receive 36: Front row. It had your name on it and everything.

mood: angry
draft: You know what my work is like
draft:
mood: nervous
draft: I'm sorry you feel that I missed your big night
draft: I'm sorry that I missed your big night
receive 660: Are you even going to answer?
mood: sad
draft: I'm so sorry that I missed your big night. I was scared.
send 1000

mood: nervous
draft: I love you
draft: I'm proud of you
send 1330

receive 1420: There's a matinee on Sunday 🎭

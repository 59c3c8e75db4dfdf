# At one frame a second, each stroke is on the frame after the last.
fps: 1
mood: tipsy
words: worry

draft: You are so very sorry about the whole of that evening, I know
draft: I am so very sorry about the whole of that evening, I know
send 200

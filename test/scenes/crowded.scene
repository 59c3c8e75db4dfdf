# The field scrolls, bubbles go under the header, and every label is as wide as it can be.
fps: 29.97
contact: @@@@@@@@@@@@@@@@@@@@@@@@@@@@@@@@@@@@@@@@
clock: WWWWWWWWWWWWWWWWWWWW
words: HMMMMMMMMMMMMH
mood: angry

receive 0: i
receive 1: WWWWWWWWWWWWWWWWWWWWWWWWWWWWWWWWWWWWWWWWWWWWWWWWWW
receive 2: two  spaces,   three, and then a line of them                                                                                                                                  <&> "done"
receive 3: Well? Well? Well? Well? Well? Well? Well? Well? Well? Well? Well? Well? Well? Well? Well? Well? Well? Well? Well? Well? Well? Well? Well? Well? Well? Well? Well? Well? Well? Well? Well? Well? Well? Well? Well? Well? Well? Well? Well? Well? Well?
draft: HMMMMMMMMMMMMM
draft: First of all,  we went on and on, we went on and on, we went on and on, we went on and on, we went on and on, we went on and on,                                                                       WWWWWWWWWWWWWWWWWWWWWWWWWWWWWW in the end
draft: Once again,  we went on and on, we went on and on, we went on and on, we went on and on, we went on and on, we went on and on,                                                                       WWWWWWWWWWWWWWWWWWWWWWWWWWWWWW at last
send 3000
draft: ok
dots for 90
receive 3100: Hm
send 3200

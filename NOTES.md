# Notes

## Open questions about the spec
- **How fast is the typist allowed to go?** The spec doesn't say. Here each mood has a top speed. To
  make a cue the typist first hurries and then stops making mistakes, and only after that does the
  command say that the cue can't be made.
- **What if there's more time than the drafts need?** The hesitations grow, and past a point the
  typist waits before starting. The typing itself isn't slowed down.
- **Does the sound editor want sound?** The spec asks only for a log, so there's no WAV.

## Rules that must always hold
1. Replaying the keystrokes shows every draft that I wrote, exactly and in order.
2. No slip or autocorrection is ever sent. What goes out is my last draft.
3. Each message goes out on the frame that I cued, or I'm told that the typist can't get there.
4. The picture and the log agree on every frame, and no text spills out of its bubble.
5. Mistakes are believable: a slip lands on a touching key, and autocorrect only swaps in a close
   word from my list.
6. The same scene and seed give the same take, and my scene file is never overwritten.

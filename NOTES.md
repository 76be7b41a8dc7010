# Notes

## Open questions
- **Is "never worse than adding nothing" about the total, or about each sensor at each speed?** Both
  are kept. The total never rises. A single reading may rise only while it stays within the `target`
  that the station passes, so with a target of 0 none may. The cost of a target of 0 is that one
  reading that's nearly silent already can rule out weights that would help all the others.
- **How similar is "too similar to tell apart"?** The spec gives no figure. A difference has to be more
  than three times what noise, repeatability and a difference in speed could explain. The default
  repeatability, 1%, is a guess that should be checked on the real station.

## Rules that must always hold
1. I'm only told to fit weights that are in stock, and no more of them than there are.
2. I'm only told to use slots that are allowed, and never to put two weights in one slot.
3. The predicted vibration is that of the very weights that I'm told to fit.
4. The predicted vibration is never worse than adding nothing.
5. Trial spins that are too similar to tell apart are refused.
6. The strength and angle are those of the once-per-turn wobble. A broken recording is refused.
7. Bad numbers from the station get a refusal, and never crash it.

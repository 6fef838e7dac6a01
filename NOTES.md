# Notes

## Open questions
SPEC.md leaves these open. Each has the answer that the program gives today.

- **Can a clock's error change during a log?** Only as far as the engineer allows. Otherwise,
  messages that no steady clocks could explain are a contradiction, even where some order of the
  lines would put every receipt after its send.
- **Is a timeline still printed after a contradiction?** No. Only the evidence is, since a timeline
  that rests on false evidence could be mistaken for a true one.
- **Which send does a receipt belong to, if an identifier was sent more than once?** If one log sent
  them all, they're retries, and the receipt is only known to follow the first. If several logs did,
  the command refuses to guess.

## Rules that must always hold
1. Every line of my logs appears exactly once, in its original order within its own log.
2. A message is never shown received before it was sent.
3. If my evidence can't all be true, I'm told so, and shown the lines. If it can be, I get a timeline.
4. Each clock's real error is within the bounds that I'm given.
5. Neighboring lines are marked exactly when they could have happened the other way round.
6. An impossible date, or one with text left over, is never taken for some other date.
7. A log with no years carries on across New Year, and doesn't jump back twelve months.

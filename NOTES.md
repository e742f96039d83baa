# Notes

## Open questions about the spec
- **Is the daily limit a level for eight hours?** It's taken to be, as in the usual standards. A longer shift gets no larger allowance.
- **Do quiet stations count?** Some standards ignore sound below a threshold, such as 80 dB(A). The spec names none, so all sound counts, which can only give a higher dose.
- **What happens while a job's minutes don't add up?** They're typed a cell at a time, so such a job can be kept and saved. It has no dose, it can't swap tasks, and nothing is exported until it's mended.
- **Which changes compete for "reduces it most"?** Quieting one station by a number of decibels that the user sets, and swapping minutes with one other job. They're ranked for one job at a time, and cost isn't considered.

## Rules that must always hold
1. A job's dose is the sum of what each station adds by its time and its loudness together. Decibels are never averaged.
2. A job gets a dose only when its minutes add up exactly to its shift.
3. A job with an unmeasured task is never shown as within the limit.
4. A job that's over the limit never looks as if it's within it, even by rounding.
5. Trying a change never alters my measurements, and a swap never changes the length of a shift or the minutes worked at a station.
6. A suggested change does what it says, and never puts a colleague over the limit.
7. My sheet is never lost or overwritten without my being told.

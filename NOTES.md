# Notes

## Rules that must always hold
1. A job's dose is the sum of what each station adds by its time and its loudness together. Decibels are never averaged.
2. A job gets a dose only when its minutes add up exactly to its shift.
3. A job with an unmeasured task is never shown as within the limit.
4. A job that's over the limit never looks as if it's within it, even by rounding.
5. Trying a change never alters my measurements, and a swap never changes the length of a shift or the minutes worked at a station.
6. A suggested change does what it says, and never puts a colleague over the limit.
7. My sheet is never lost or overwritten without my being told.
8. The largest contributor is the measured task that adds most by the formula, and the first of them in an exact tie.
9. In a window of 80 columns or more, I can tell every job from every other, and every station from every other, by what the grid shows.
10. A plan does what it shows. It leaves no job over that the allowed quieting could bring to 100% or less, and, except for those kept whole for a job that's out of reach, none of its cuts could be 0.1 dB smaller without putting another job over.
11. No change, suggestion or plan takes more from a station than I've said it can lose, or swaps minutes at a kept station.
12. A job's daily level is within 0.1 dB of the formula's, and eight hours at one station read as just that station's level.
13. The screen and the export give the same levels, and `v` changes nothing in my sheet.
14. Keys pressed in the list of changes never alter a measurement.
15. Undoing some steps and then redoing as many gives back just the sheet, settings and changes that I had.
16. A swap by hand never puts a job over the limit without telling me, when I make it, redo it or take back dropping it.

## Other rules
These are the ones that neither SPEC.md nor README.md gives.

**The sheet**
- A new sheet starts at 85 dB(A) and 3 dB, a new job has a 480-minute shift, and suggestions quiet a station by 5 dB. A new station, or one in an old file, isn't kept, and the most it can lose is blank.
- Decibels have at most one decimal place. A level, or the most that a station can lose, is 0 to 160, the limit 50 to 120, and the halving 2 to 10. Minutes are whole, and a shift is 1 to 1,440. Anything else is refused, never rounded.
- No two jobs, and no two stations, share a name, whatever its case. Invisible characters count in a name, and names that differ only by those needn't look different.
- Cells can only be edited on the sheet as measured. A job whose minutes don't add up is still kept and saved.
- Emptying a level or some minutes also says that `u` undoes it, whether it's done by Delete, by `=`, or by typing a blank or 0 minutes. A cell that was already empty gets no message.
- The history of steps starts with this run, and an undo or a redo is saved like any edit. An answer that's refused or changes nothing isn't a step, and adding a station and typing its level are two.

**The grid**
- All sound counts, with no threshold. A job with an unmeasured task is shown as over if its measured tasks alone are, and a station where it spends no time doesn't count.
- A daily level has its dose's color. `v` also works on an empty sheet, and while I'm choosing a task to swap.
- Names are told apart across the whole sheet, in view or not, and a shortened one never reads as another's whole name. Neither that nor showing a station's settings ever costs a station in view, or any part of a dose or a verdict. So if a narrow window, or doses in the billions of percent, leave no room under Largest for a name or its number, it's left out.

**Changes**
- A station's two settings can be set while it's unmeasured, and while the changes are shown. They're saved, as the changes are, but aren't exported. A kept station's minutes can still be edited.
- A cut by hand that's more than the station has left to lose is refused, saying what's left. A change that stops fitting later gets a warning, until it fits again or is dropped.
- A swap by hand may put a job over the limit or onto an unmeasured task. Its message stays in percent after `v`, and is red unless both jobs are within. Redoing a suggested swap, or taking back dropping one, gives that message too.
- Suggestions are for one job at a time, and ignore cost. A suggested swap is between measured stations, with a colleague who is within the limit and has a lower dose. It's as long as best evens out their two doses, short of taking the colleague over, and each colleague's best is listed.
- The panel suggests changes for the sheet that's shown, so on the sheet as measured a station has all that it can lose left.
- A plan includes my changes whichever sheet is shown, even in its counts before, and a job works where my swaps have put it. It counts a job as its row would show it, and leaves no margin for an unmeasured task.

**Files**
- If the sheet can't be saved, or another program has changed its file, the screen says so within a few seconds, and quitting prints the sheet, as one line of JSON, and exits with 1, edit or no edit. There's no recovery file. A file that's been removed is written again by the next edit, and until then counts as changed. A file that isn't a valid sheet is refused and left alone.
- An export's name gets .csv if it lacks that, and is never that of the sheet's own file, even while that's missing.
- In an export, a daily level has its `≥` too. One below 0 has no ' before it, but each cell of its row is in quotes, which a spreadsheet reads the same.

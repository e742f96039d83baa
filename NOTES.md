# Notes

## Rules that must always hold
1. A job's dose is the sum of what each station adds by its time and its loudness together. Decibels are never averaged.
2. A job gets a dose only when its minutes add up exactly to its shift.
3. A job with an unmeasured task is never shown as within the limit.
4. A job that's over the limit never looks as if it's within it, even by rounding.
5. Trying a change never alters my measurements, and a swap never changes the length of a shift or the minutes worked at a station.
6. A suggested change does what it says, and never puts a colleague over the limit.
7. My sheet is never lost or overwritten without my being told.
8. The largest contributor is the measured task that adds most by the formula, and the first of them in an exact tie.
9. In a window of 80 columns or more, I can tell every job from every other, and every station from every other, by what the grid shows.
10. A plan does what it shows. It leaves no job over that the allowed quieting could bring to 100% or less, and, except for those kept whole for a job that's out of reach, none of its cuts could be 0.1 dB smaller without putting another job over.
11. No change, suggestion or plan takes more from a station than I've said it can lose, or swaps minutes at a kept station.
12. A job's daily level is within 0.1 dB of the formula's, and eight hours at one station read as just that station's level.
13. The screen and the export give the same levels, and `v` changes nothing in my sheet.
14. Keys pressed in the list of changes never alter a measurement.
15. Undoing some steps and then redoing as many gives back just the sheet, settings and changes that I had.
16. A swap by hand never puts a job over the limit without telling me, when I make it, redo it or take back dropping it.

## Other rules
- A new sheet starts at 85 dB(A) and 3 dB, a new job has a 480-minute shift, and suggestions quiet a station by 5 dB. A new station, or one in an old file, isn't kept, and the most it can lose is blank.
- Decibels have at most one decimal place. A level, or the most that a station can lose, is 0 to 160, the limit 50 to 120, and the halving 2 to 10. Minutes are whole, and a shift is 1 to 1,440. Anything else is refused, never rounded.
- The daily limit is a level for eight hours, whatever the shift.
- All sound counts, with no threshold.
- A job whose minutes don't add up is kept and saved. It has no dose, it can't swap tasks, and nothing is exported or planned until it's mended.
- Every dose is rounded up, even one with a `≥`, so measured tasks of 62.51% read as ≥62.6%.
- A daily level is rounded up too, so 88.01 reads as 88.1.
- A daily level has its dose's color, and its `≥` if a task is unmeasured, in the export too. A job with no measured task has a dose of nothing, and so no level.
- `v` also works on an empty sheet, and while I'm choosing a task to swap.
- No two jobs, and no two stations, share a name, whatever its case. Invisible characters count in a name, and names that differ only by those needn't look different.
- Names are told apart across the whole sheet, in view or not, and a shortened one never reads as another's whole name. That never costs a station in view, or any part of a dose or a verdict. So if a narrow window, or doses in the billions of percent, leave no room under Largest for a name or its number, it's left out.
- A job with an unmeasured task is shown as over the limit if its measured tasks alone are. A station where it spends no time doesn't count.
- The changes that compete for "reduces it most" are quieting one station and swapping minutes with one other job. They're ranked for one job at a time, and cost isn't considered.
- Quieting lowers one station's level for every job, and no other station's. An unmeasured station can't be quieted.
- The most that a station can lose counts from its measured level, over all changes together. A suggestion takes what's left if that's less than its cut, and a larger cut by hand is refused, saying what's left. Blank holds nothing back, except in a plan, whose 10 dB includes my own changes.
- `x` opens holding what I set, even if my changes have used some of it. Enter alone keeps it, and emptying it sets it to blank.
- A kept station can still be quieted, and its minutes can still be edited.
- Both settings of the station that I'm on are shown, and never cost a station in view. They can be set for an unmeasured station, and while the changes are shown. They're saved, can be undone, and aren't exported.
- A swap trades equal minutes. One made by hand may put a job over the limit or onto an unmeasured task. Its message stays in percent after `v`, and is red unless both jobs are within. It's given again when `r` redoes any swap, or `u` takes back dropping one.
- A suggested swap is between measured stations, with a colleague who is within the limit and has a lower dose. It's as long as best evens out their two doses, short of taking the colleague over. Each colleague's best swap is listed.
- The panel suggests changes for the sheet that's shown, so on the sheet as measured a station has all that it can lose left. The list that `b` opens is always for the sheet with its changes.
- Changes apply in order, and each new one builds on the others. They're saved with the sheet. Cells can only be edited on the sheet as measured.
- A change that stops fitting after an edit, or that a station's settings come to rule out, is left out, with a warning, and nothing is exported or planned until it fits or is dropped. Removing a job or a station drops the changes that name it.
- A plan is for the sheet with my changes, whichever is shown. Its counts before the plan include them, and a job works where my swaps have put it. Only step 2's two tests of a station go by the level before my changes, and a station that's just at the limit isn't above it.
- A plan counts a job as its row would show it, so one that's over by its measured tasks counts as over, and not as unmeasured. It leaves no margin for an unmeasured task, since it names that job.
- Emptying a level or some minutes says what was there and that `u` undoes it, whether it's done by Delete, by `=`, or by typing a blank or 0 minutes. A cell that was already empty gets no message.
- Undo goes back as far as the start of this run. A redo is saved, and can be undone. An answer that's refused or changes nothing isn't a step, so it leaves what there is to redo. Adding a station and typing its level are two steps.
- If the sheet can't be saved, or another program has changed its file, the screen says so within a few seconds, and quitting prints the sheet, as one line of JSON, and exits with 1, edit or no edit. There's no recovery file. A file that's been removed is written again by the next edit, and until then counts as changed. A file that isn't a valid sheet is refused and left alone.
- A sheet that's a link leading out of the current folder is refused. The file itself has to be named.
- In an export, a level below 0 has no ' before it, but each cell of its row is in quotes, which a spreadsheet reads the same.
- An export's name gets .csv if it lacks that. It replaces a file only after a y, and never takes the name of the sheet's own, even while that's missing.

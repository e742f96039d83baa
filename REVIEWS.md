# Reviews

## 2027-01-07, at fecf4aa
One small bug, in the export. I found no wrong dose, level, verdict or plan, and no panic.

### What I tried
All of it was on the built program, in a terminal.
- 1,500 generated sheets, with ties, unmeasured and kept stations, and limits, halvings and levels to the ends of their ranges. Each took some suggestions and then the plan, and was exported. The cuts matched the README's four steps done by trial, and the first table matched the formulas worked to 70 digits, apart from doses in the billions of percent, which I didn't compare.
- 300 runs of 300 random keys, with resizing and long, wide, right-to-left and invisible names. Each sheet could be opened again.
- Files that were empty, cut short, wrongly edited, changed while open, in a missing or another folder, or reached through a link. Exports onto the sheet, onto links and onto a folder.
- Pasting, suspending, planning twice, dropping changes, and names like formulas, numbers and dates.
- 1,000 jobs by 100 stations, 5,000 by 50 and 300 by 500. A plan took under two seconds, and a key under 0.2.

### Bug
**A name that a spreadsheet reads as a date or a time is exported unmarked if it has letters in it.**
- Input: the stations are `SEP1` at 94, `DEC2` at 80 and `3-1` at 70. The job `6 AM` spends 120, 300 and 60 minutes at them. Press `e` and Enter.
- Right answer: `'SEP1`, `'DEC2` and `'6 AM`, like `'3-1`. NOTES.md says that "a name that a spreadsheet would run or change" has a ' before it. Otherwise her report has a date in place of the loudest machine.
- What it did: only `3-1` was marked. The job's row is `6 AM,480,220.1%,OVER,SEP1,220.1%,OVER,SEP1,88.5,88.5`, and the tables of stations and minutes have the bare names too. So do `MAR12`, `Mar 1`, `Jan-2` and `2 PM`.
- I saw the file, but had no spreadsheet to open it in. `stet doc csv.Writer.for_people` says that a code such as MAR12 is read as a date.

### For the owner to decide
None of these breaks a written rule, but each could hurt.
1. **One Delete too many in the list of changes erases a measurement.** The list closes by itself when its last change is dropped, so the next Delete goes to the grid. On the example, press Up, `m`, `1`, Enter, `c`, and Delete twice. Press's 94.0 is gone from the file, and Operator goes from OVER to unmeasured. The grid shows it, but there's no message, and `u` only helps until she quits. Should the list stay open?
2. **Closing the terminal while it says NOT SAVED loses the work.** I added a blank line to the open file, added a job, and closed the terminal. The job was nowhere, since the sheet is only printed. While it runs, she can't save under another name either. Should there be a recovery file?
3. **A plan leaves no room for an unmeasured task.** A job has 120 minutes at 94 dB(A) and 360 unmeasured. The plan cuts 3.0 dB and says "Jobs over: 1 before, 0 after", with the job "unmeasured, at ≥100.0%". Any sound at all in those six hours puts it over. Should the plan warn of that, or leave a margin?
4. **A plan can say "There's nothing to cut" when a cut would help.** A job spends 720 minutes at a station of 85.0 that can lose 1 dB. It's out of reach at 150.0%, and the station isn't above the limit, so it gets no cut, though 1 dB would take it to 119.1%. Should a long shift's stations be cut too?
5. **A daily level can be 0.1 dB above a calculator's,** which is the open question in NOTES.md. 480 minutes at 88 and one at 65 read 88.1, where the formula gives 88.00004. That's on the safe side, but it goes on the inspector's form.

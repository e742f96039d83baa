# Reviews

## 2027-01-07, at fecf4aa
One small bug, in the export. I found no wrong dose, level, verdict or plan, and no panic.

### What I tried
All of it was on the built program, in a terminal.
- 1,500 generated sheets, with ties, unmeasured and kept stations, and limits, halvings and levels to the ends of their ranges. Each took some suggestions and then the plan, and was exported. The cuts matched the README's four steps done by trial, and the first table matched the formulas worked to 70 digits, apart from doses in the billions of percent, which I didn't compare.
- 300 runs of 300 random keys, with resizing and long, wide, right-to-left and invisible names. Each sheet could be opened again.
- Files that were empty, cut short, wrongly edited, changed while open, in a missing or another folder, or reached through a link. Exports onto the sheet, onto links and onto a folder.
- Pasting, suspending, planning twice, dropping changes, and names like formulas, numbers and dates.
- 1,000 jobs by 100 stations, 5,000 by 50 and 300 by 500. A plan took under two seconds, and a key under 0.2.

### Bug
**A name that a spreadsheet reads as a date or a time is exported unmarked if it has letters in it.**
- Input: the stations are `SEP1` at 94, `DEC2` at 80 and `3-1` at 70. The job `6 AM` spends 120, 300 and 60 minutes at them. Press `e` and Enter.
- Right answer: `'SEP1`, `'DEC2` and `'6 AM`, like `'3-1`. NOTES.md says that "a name that a spreadsheet would run or change" has a ' before it. Otherwise her report has a date in place of the loudest machine.
- What it did: only `3-1` was marked. The job's row is `6 AM,480,220.1%,OVER,SEP1,220.1%,OVER,SEP1,88.5,88.5`, and the tables of stations and minutes have the bare names too. So do `MAR12`, `Mar 1`, `Jan-2` and `2 PM`.
- I saw the file, but had no spreadsheet to open it in. `stet doc csv.Writer.for_people` says that a code such as MAR12 is read as a date.

### For the owner to decide
None of these breaks a written rule, but each could hurt.
1. **One Delete too many in the list of changes erases a measurement.** The list closes by itself when its last change is dropped, so the next Delete goes to the grid. On the example, press Up, `m`, `1`, Enter, `c`, and Delete twice. Press's 94.0 is gone from the file, and Operator goes from OVER to unmeasured. The grid shows it, but there's no message, and `u` only helps until she quits. Should the list stay open?
2. **Closing the terminal while it says NOT SAVED loses the work.** I added a blank line to the open file, added a job, and closed the terminal. The job was nowhere, since the sheet is only printed. While it runs, she can't save under another name either. Should there be a recovery file?
3. **A plan leaves no room for an unmeasured task.** A job has 120 minutes at 94 dB(A) and 360 unmeasured. The plan cuts 3.0 dB and says "Jobs over: 1 before, 0 after", with the job "unmeasured, at ≥100.0%". Any sound at all in those six hours puts it over. Should the plan warn of that, or leave a margin?
4. **A plan can say "There's nothing to cut" when a cut would help.** A job spends 720 minutes at a station of 85.0 that can lose 1 dB. It's out of reach at 150.0%, and the station isn't above the limit, so it gets no cut, though 1 dB would take it to 119.1%. Should a long shift's stations be cut too?
5. **A daily level can be 0.1 dB above a calculator's,** which is the open question in NOTES.md. 480 minutes at 88 and one at 65 read 88.1, where the formula gives 88.00004. That's on the safe side, but it goes on the inspector's form.

## 2027-01-07, at a28947f
No new bug. The code hasn't changed since the review above, so its bug and its questions still stand. `#N/A` is another name that's exported unmarked, for whoever mends that bug.

### What I tried
All of it was on the built program, in a terminal, and mostly where the review above didn't look.
- 300 sessions of 45 steps, against a model of my own, on sheets that scroll both ways. The steps were edits, quieting and swaps by hand, suggestions, `x`, `k`, adding and removing jobs and stations, dropping changes, Tab, `v` and undo, with each step's keys sent in a burst. After each, the rows in view and the count of changes left out matched, and so did the percentages in the panel, with each colleague's best swap found by trial. The saved file matched at the end.
- Numbers typed as `9,5`, `1e2`, `.5`, `-0`, `94.55` or `94 dB`. Each was read rightly or refused.
- Names in Thai, Hindi, Persian and Chinese, and with emoji, quotes, commas, tabs and line breaks. Names of 5,000 letters.
- Files with a key twice, the sheet twice, a byte-order mark, escape codes or too many decimals. A private file stayed private. A file that was replaced by a link, or whose folder was moved away and back, was saved to. An export onto a pipe was refused.
- Four signals just after an edit, and Ctrl-Z and then `kill`. The edit was saved each time. A sheet that was printed after NOT SAVED opened again.
- The dialogs in windows down to 40 by 10. 2,000 edits and 300 changes on 200 jobs, and undoing them all, took about 20 ms a key at worst. Undo keeps about 1 MB for each edit of a sheet of 1,000 jobs by 100 stations.

### For the owner to decide
None of these breaks a written rule.
1. **One `u` too many loses a measurement for good.** On the example, press Up, type `97` and Enter, then `m`, `5`, Enter, and `u` twice. The second `u` puts Press back to 94.0 in the file, and Operator goes from 434.2% to 234.2%. Both say only "Undone.", and there's no redo. Typing `Pump` on a station's name, without Enter first, does the same by its `u`, and its `m` then clears the message. Should undo say what it took back, or have a redo?
2. **A swap by hand can put a job over the limit out of sight.** At 80 by 24, Packer 1 to Packer 19 spend 480 minutes at Packing, at 78 dB(A). Below them, Operator spends 360 there and 120 at Press, at 94. Press `w` on Packer 1's Packing, move to Operator's Press, and press Enter twice. Every row in view says within, and there's no message, but Packer 1 has scrolled off and is OVER at 214.9%. Should a swap say so when it puts a job over?
3. **A sheet in a linked folder can't be opened.** With `share` a link to a folder elsewhere, `share/s.json` is refused, by its whole path too, though the file itself is no link. The message says to change package.stet, and "access is denied". Naming the real folder works, and nothing is lost. Should it open, or say plainly what to type?

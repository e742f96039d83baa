# Noise dose sheet
This program helps an occupational hygienist find which jobs in a factory get too much noise, and what would help most. She enters the loudness of each station and the minutes that each job spends there, and it adds up each shift's share of a daily noise dose. She can then try quieting a machine or swapping tasks, have it plan the quieting for the whole factory, and export a before and after comparison. It fills the terminal, and reads single keys.

## From a sheet to a comparison
Build the program, and open a copy of the example sheet. Edits are saved as you make them, so the copy keeps the example as it is.

    stet build
    cp examples/factory.json tmp/factory.json
    tmp/main tmp/factory.json

Each row is a job, with its minutes at each station, its dose and its largest contributor. Below the grid are the best changes for the job that you're on.

     Noise dose sheet, as measured             8 h at 85.0 dB(A), halved per 3.0 dB
     Job      Shift Press Grinder Packing Boiler Canteen │   Dose Limit      Largest
              dB(A)  94.0    90.5    78.0      ?    65.0 │
    ─────────────────────────────────────────────────────┼──────────────────────────
     Operator   480   120      30     285      ·      45 │ 234.2% OVER       Press
     Finisher   480     ·     135     300      ·      45 │ 112.8% OVER       Grinder
     Packer     480     ·       ·     435      ·      45 │  18.1% within     Packing
     Fitter     600    15      45     360    120      60 │ ≥73.5% unmeasured Grinder
     Foreman    480    20      10     330      ·     120 │  54.7% within     Press

    ╭ What would reduce Operator's dose most ──────────────────────────────────────╮
    │ Quiet Press by 5.0 dB                                               to 97.2% │
    │ Swap 50 min of Operator's Press for Packer's Packing               to 152.9% │
    │ Swap 27 min of Operator's Press for Foreman's Canteen              to 189.3% │
    ╰──────────────────────────────────────────────────────────────────────────────╯

Operator gets more than twice the daily dose, mostly at the press. Fitter's dose has a `≥` because the boiler hasn't been measured.

1. Press `b` to list Operator's best changes, and Enter to try the first, which quiets Press by 5.0 dB. The grid now has each dose before and after, and Operator goes from 234.2% to 97.2%.
2. Press `e`, and then Enter to accept the name comparison.csv. The file is written in the current folder.
3. Press `q` to quit.

The file opens in a spreadsheet, and starts with this table. Four more follow it, with the limit and the halving, the changes, the stations' levels and the jobs' minutes.

    Job,Shift (min),Dose before,Limit before,Largest before,Dose after,Limit after,Largest after,Daily level before (dB(A)),Daily level after (dB(A))
    Operator,480,234.2%,OVER,Press,97.2%,within,Press,88.7,84.9
    Finisher,480,112.8%,OVER,Grinder,112.8%,OVER,Grinder,85.6,85.6
    Packer,480,18.1%,within,Packing,18.1%,within,Packing,77.6,77.6
    Fitter,600,≥73.5%,unmeasured,Grinder,≥56.3%,unmeasured,Grinder,≥83.7,≥82.6
    Foreman,480,54.7%,within,Press,31.9%,within,Packing,82.4,80.1

To start a sheet of your own, name a file that isn't there yet. Then press `s` to add each station and `j` to add each job, and type in the minutes.

## The keys
| Key | What it does |
|-|-|
| Arrows, Home, End, Page Up, Page Down | Move |
| Enter, or a digit | Edit the cell. A blank level is unmeasured |
| `=` | Set the cell so that the job's minutes add up |
| Delete | Empty a number, or on a name, remove that job or station. It says what was there |
| `s`, `j` | Add a station or a job |
| `l`, `h` | Set the daily limit, or the increase that halves the time |
| `x` | Set the most dB that this station can lose, over all changes together. It opens holding what you set, whatever your changes have used of it. Blank is unknown, and holds nothing back except in a plan |
| `k` | Mark or unmark this station as kept, so that no swap gives or takes minutes there |
| `b`, `d` | List the job's best changes, or set how many dB they quiet a station by |
| `m`, `w` | Try quieting this station, or swapping this task for another job's. After a swap, a message gives both jobs' new verdicts and doses, and is green only if both are within |
| `p` | Plan the quieting for the whole factory |
| `c` | List the changes being tried, and drop any. The list stays open until Esc, even when none is left |
| Tab | Switch between the sheet as measured and with the changes |
| `v` | Switch the grid between percentages and daily levels in dB(A). Suggestions and the plan stay in percentages, and the choice isn't saved or undone |
| `e` | Export the comparison as CSV. It asks before it replaces a file |
| `u`, `r` | Undo a step, or redo what `u` took back. Each says which step it was, with both values of a number. Any new edit, setting or change leaves nothing to redo |
| `?`, `q` | Help, quit |

The line below the suggestions shows what `x` and `k` have set for the station that you're on.

You're told of a swap when you make it, redo it or take back dropping it. A later step that alters its effect, such as dropping an earlier quieting, is like any other edit, and gets no further message. It can put a job over while that job's row is out of view, so press `p`, which counts the jobs that are over.

## Doses and daily levels
The limit is a level for eight hours, whatever the shift, and the time allowed at a level is 480 minutes ÷ 2^((level − limit) ÷ halving). A dose is the sum, over the stations, of the time spent divided by the time allowed. A `≥` means that an unmeasured task is left out of it. Every dose, even one with a `≥`, is rounded up to the next 0.1%.

A job's daily level is the steady level that would give the same dose in eight hours, whatever its shift: limit + halving × log2(dose ÷ 100%). Press `v` to see those in place of the percentages. Like a dose, a level is rounded up, to the next 0.1 dB, so it's above the limit just when the job is over, and it has a `≥` if a task is unmeasured. It's empty where there's no dose, or a dose of nothing. The export's first table always ends with the levels before and after.

## The plan
`p` works out which stations to quiet, and by how much, for the sheet with its changes. It only quiets measured stations, in steps of 0.1 dB, and judges each job by its measured tasks.

1. Start with every station losing all that it has left, never going below 0 dB(A). The plan takes a blank as 10 dB, less what your changes already take.
2. A job that's still over is out of reach. Each station where it works keeps its whole cut, if it was measured above the limit, or if that job's whole shift there, at the measured level, would be over 100%. Exactly 100% doesn't count.
3. Go through the other stations, quietest first, and drop each one's cut if no further job is then over.
4. Go through those again, and make each cut the least that puts no further job over.

Quietest goes by the levels with your changes, before the plan. Of equal levels, the later station is taken first. **The plan isn't always the cheapest.** It knows nothing of cost, and another set of cuts may touch fewer machines, or take fewer decibels in all.

It counts the jobs that are over, within and unmeasured, before and after, lists its cuts from the loudest station down, and names each job that's still over or unmeasured. Enter adds the cuts as ordinary changes, after yours, and one `u` takes them all back. Esc changes nothing. There's no plan, and no export, unless there's a job, every job adds up and every change fits.

## Names and files
A name that's too long for its column has a `…` for each part that's left out, and keeps what tells it from the others, as in `Pun…north` and `Pun…south`. If that can't be done in the room there is, it ends in its place on the sheet, so `Press…[3]` is the third job or station. Should that read as another name, the number goes up by the count of jobs or stations until it doesn't. Saved and exported names are whole.

In an export, a name has a `'` before it if a spreadsheet would run it or change it as a number, such as `=A1`, `3-1` or `007`. So does a name like `SEP1` or `6 AM`, which has both digits (0 to 9) and letters, and in which every run of letters, whatever its case, is AM, PM, Sept, or an English month, whole or as its first three letters. That's the limit of what's recognized. Other names, such as `Line 2`, `1 Mai` and `#N/A`, are written as they are, whatever a spreadsheet makes of them.

A sheet is refused, with "access is denied", if it's a link that leads out of the current folder, or is reached through a link to a folder elsewhere. Name the real file in its real folder.

## What's proved
These hold for every input. They're about the answers that the program works out, and don't show that it never crashes, or that an answer reaches the screen or a file. They take as given what a minute at each level counts for, which is the first item of the next section.

**Doses**
- A dose is the sum of each task's minutes times what a minute at its level counts for, and a louder minute never counts for less.
- The largest contributor is a measured task, and never the second of two that tie exactly by the formula.
- A job has a dose just when its minutes add up exactly to its shift.
- A job is "within" just when its minutes add up, all of its tasks are measured, and its dose is at most 100%. No other verdict is green.
- A dose is rounded up to the next 0.1%, so rounding never takes it across 100%. It has a `≥` just when a task is unmeasured.

**Daily levels**
- A job has one just when its minutes add up and it has a dose of more than nothing. It has a `≥` just when a task is unmeasured.
- It's above the limit just when the job is over.
- Eight hours at one station come to just that station's level.
- The job's measured tasks would be within a limit set at that level, and over one that's 0.1 dB lower.

**Changes**
- Quieting takes just its decibels off its station's level and off what that has left to lose, a swap trades just its minutes between its two jobs, and nothing else changes.
- A change is refused just when it doesn't fit. Quieting fits if the station is measured, has that much left to lose and stays at 0 dB(A) or more. A swap fits if both jobs add up and have the minutes, and neither station is kept.
- The sheet with changes is the measured one with each change that fits made in order, and every other change is marked as left out.
- Adding or dropping a change leaves the measurements alone. No change alters a shift, a job's total minutes or the total minutes worked at a station, or gives an unmeasured station a level.
- However many changes there are, no station loses more than was set for it, and nobody's minutes at a kept station change.
- A change never names a job or a station that isn't there. Removing one drops just the changes that name it, and after a removal or an addition the others name what they did.
- Dropping a change from the list drops just the selected one, and doesn't close the list.
- Making a swap by hand always gives a message, which counts as good news just when both of its jobs are then within the limit.

**Undo and redo**
- Each moves one step along the same series of sheets, settings and changes, unless it's at the end. So undoing some steps and then redoing as many gives back just what you had.
- Recording a new step keeps those before it, and leaves nothing to redo.

**Suggestions**
- Each one can be made to the sheet that it's for, and takes just its saving off the job's dose. It gives nobody an unmeasured task, and gives a colleague more noise only if they're then within the limit.
- They're in order of saving, and each quieting is by the cut that was set, or by what the station has left if that's less. If the job adds up, every station where that would help is listed, unless it would go below 0 dB(A).
- The list that `b` opens is for the selected job, the cut that was set and the sheet with its changes.

**The plan**
- Its cuts are at measured stations, leave them at 0 dB(A) or more, and with your changes take no more than a station can lose, or than 10 dB for a blank.
- It leaves no job's measured tasks over the limit if any such cuts would bring them to 100% or less.
- Any cut that was 0.1 dB smaller would put another job over, except at the stations that step 2 keeps whole. Those lose all that a plan may take from them.
- It's refused just when a comparison would be.
- Accepting it adds its cuts after your changes, quiets each station by just its cut, and leaves the measurements alone. The dose and verdict that it gives each job, before and after, are those of the sheet without the cuts and with them.

**The export**
- A comparison is made just when there's a job, every job adds up and every change fits.
- Its first table is made with a row for each job, which has that job's dose, verdict, largest contributor and daily level on each of the two sheets that it's given.
- It never writes to a file that it has recognized as the sheet's own, and never replaces another without permission.

## What's only tested
Nothing in this section is proved.

**Doses and daily levels**
- A minute counts for what the formula says, and the largest contributor is the task that adds most by it. Both are tried at every level and halving, and the proofs about doses rest on that.
- A daily level is within 0.1 dB of the formula's, on generated jobs.

**The screen and the keys**
- What you type goes into the right cell or change, and each answer is drawn in the right place and color. Under random keys, every dose or daily level that's drawn is compared with the handbook's formula, and the levels with the export's too.
- At every width, a dose or a level is whole or left out, and a name in the grid that's cut is marked.
- No two jobs or stations are drawn alike. That's tried on generated names that differ in one part, at 80 columns or more, as measured and with changes.
- However a level or some minutes are emptied, the screen says what was there.
- `v` leaves the sheet alone.

**Changes, undo and redo**
- A change is described in the right words, and one that's refused or left out is given the right reason.
- The minutes stay under the right stations after a removal.
- No key in the list of changes alters a measurement, under random keys.
- A swap's message has the right words and color, and is given again after `u` or `r` brings the swap back.
- Every edit is recorded as a step with the right words, and other keys leave the series of steps alone. Under random keys, undo gets back to the start.

**Suggestions and the plan**
- The percentage beside a suggestion is the dose that it would give.
- A swap is suggested where one would help, and is the best with that colleague. That's compared with trying every swap on small sheets.
- Of the many plans that meet what's proved, you get the one that the four steps give. That's compared with following them by trial on small sheets.
- A plan's counts of jobs and the order of its cuts are right.
- A plan for 1,000 jobs and 100 stations takes under two seconds.

**Files**
- In an export, "before" is the measured sheet and "after" is the changed one. Its headings, its shifts, its other tables, and the quoting and marking of names are right, and so is what ends up in the file.
- An export recognizes the sheet's own file, and only a `y` gives it permission to replace another.
- Saving copes with full disks, power cuts, a kill, a lost terminal, two copies editing one file, and another program overwriting or removing it. Under random edits and mishaps, the screen says NOT SAVED just when the file lacks the sheet.

## What's checked as it runs
The ranges of numbers and the names are checked as they're typed or read from the file. A file is also refused if its rows don't match its stations, or a change names a job or a station that isn't there.

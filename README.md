# Noise dose sheet
A full-screen terminal grid of jobs against noisy stations. It adds up each shift's share of a daily noise dose, shows which change would reduce it most, and exports a before and after comparison.

    stet build
    cp examples/factory.json tmp/factory.json
    tmp/main tmp/factory.json

Name a file that isn't there to start an empty sheet. Edits are saved as you make them.

     Noise dose sheet, as measured             8 h at 85.0 dB(A), halved per 3.0 dB
     Job      Shift Press Grinder Packing Boiler Canteen │   Dose Limit      Largest
              dB(A)  94.0    90.5    78.0      ?    65.0 │
    ─────────────────────────────────────────────────────┼──────────────────────────
     Operator   480   120      30     285      ·      45 │ 234.2% OVER       Press
     Finisher   480     ·     135     300      ·      45 │ 112.8% OVER       Grinder
     Packer     480     ·       ·     435      ·      45 │  18.1% within     Packing
     Fitter     600    15      45     360    120      60 │ ≥73.5% unmeasured Grinder
     Foreman    480    20      10     330      ·     120 │  54.7% within     Press

    ╭ What would reduce Operator's dose most ──────────────────────────────────────╮
    │ Quiet Press by 5.0 dB                                               to 97.2% │
    │ Swap 50 min of Operator's Press for Packer's Packing               to 152.9% │
    │ Swap 27 min of Operator's Press for Foreman's Canteen              to 189.3% │
    ╰──────────────────────────────────────────────────────────────────────────────╯

Press `b` and Enter to try the best change, and then `e` and Enter to write comparison.csv in the current folder.

The time allowed at a level is 480 minutes ÷ 2^((level − limit) ÷ halving). A dose is the sum, over the stations, of the time spent divided by the time allowed. A `≥` means that an unmeasured task is left out of it.

| Key | What it does |
|-|-|
| Arrows, Home, End, Page Up, Page Down | Move |
| Enter, or a digit | Edit the cell. A blank level is unmeasured |
| `=` | Set the cell so that the job's minutes add up |
| Delete | Empty a number, or on a name, remove that job or station |
| `s`, `j` | Add a station or a job |
| `l`, `h` | Set the daily limit, or the increase that halves the time |
| `b`, `d` | List the job's best changes, or set how many dB they quiet a station by |
| `m`, `w` | Try quieting this station, or swapping this task for another job's |
| `c` | List the changes being tried, and drop any |
| Tab | Switch between the sheet as measured and with the changes |
| `e` | Export the comparison as CSV |
| `u`, `?`, `q` | Undo, help, quit |

## What's proved
- A dose is the sum of each task's minutes times what a minute at its level counts for, and no measured task adds more than the largest contributor. That a minute counts for what the formula says is only tested, at every level and halving, for three limits.
- A job has a dose just when its minutes add up exactly to its shift, and no comparison is made while any job's don't.
- A job's result says "within" just when its minutes add up, all of its tasks are measured, and its dose is at most 100%. Drawing that result in the right row is only tested.
- A dose is rounded up to the next 0.1%, and the rounded number is above 100% just when the true one is.
- Adding or dropping a change leaves the measurements alone. No change alters a shift, a job's total minutes or the total minutes worked at a station, or gives an unmeasured station a level. That it makes the change that was asked for is only tested.
- The length chosen for a suggested swap keeps the colleague's dose within the limit. The search that supplies its numbers is only tested, against trying every swap.

## What's only tested
The screen and the keys, the savings that suggestions promise, the export's contents, and saving, including full disks, power cuts and two copies editing one file. The ranges of numbers are checked as they're typed or read from the file.

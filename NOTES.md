# Notes

## Open questions
None.

## Rules that must always hold
1. Running and waiting jobs together never use more machines than exist.
2. No job runs into a shutdown.
3. A job fills an earlier gap only if it delays nothing ranked above it.
4. No job waits when there's a gap that it could have used.
5. Any suggested time limit really produces the start shown.
6. All that the screen says, in words or in color, is about the queue that it shows, measured from the one that was loaded. Every job whose start has changed is listed, with its true old and new starts.
7. Every loaded job is always there exactly once, either running or waiting. Moving a job alters no job, and giving one more time alters only its own limit.
8. A running job keeps its start and its machines unless it's stopped. Only `e`, an undo or a reset changes its limit.
9. In every column that a job spans, the chart shows its machines to the row, rounded up or down, whichever job is selected.
10. The chart never hides a whole row's worth of machines that are idle throughout a column, and never shows as idle a whole row's worth that are busy throughout.
11. The selected job and every shutdown in view are always on the chart. On a screen under 80 by 24, that comes before rules 9 and 10.

## Other rules

### Time and the file
- Time is counted in whole minutes. A job may end in the minute when a shutdown or another job starts.
- A date in an earlier or a later year than `now` shows the year in place of the weekday.
- A file that's refused gets the reason and exit code 1. Of two jobs with one name, the later line is given.
- A running job may have started at `now`, but can't have reached its limit by then. One that breaks a rule is refused at its own line, and their machines are added up in file order.
- A file is also refused if a job needs more machines than exist, or if its jobs, with the running ones at their whole limits, would pass the year 9999 if they ran one at a time after the last shutdown. No queue is refused for its size.

### The keys
- A stopped job frees its machines from `now`, keeps a longer limit, and stays selected. The work lost is shown even if it's 0 or no start has changed.
- `e` adds its hour to the limit that the job has at that moment, even one that was cut. The job stays selected, and is put down first if it's being carried. An hour is refused whole, so that one press is always one hour, and the reason is shown until the next key.
- One undo takes back a whole carry, from picking up to dropping, or one cut, stop, extra hour or reset. If a job was picked up and not moved, an undo only puts it down. A refused hour leaves nothing to undo. Undo has no limit.
- A search ignores case, but not accents. `I`, `i`, `İ` and `ı` all count as one letter.

### The lists
- The program opens with rank 1 selected.
- Running jobs are listed by their ends, even after an extra hour: the soonest first, and ties in file order.
- Two suggested limits are shown, or three on a screen of 30 rows, and taking one brings up the rest. A screen of 100 columns also gives each job's smallest cut in the queue, under "Sooner with".
- A suggested limit may delay jobs ranked below, which are listed once it's tried.
- The changed starts scroll back to their top after each edit. Totals that don't fit whole on the line of "Who pays" are listed after them.
- Equal delays are listed in order of rank, and equal totals in the order of each owner's highest delayed job.
- A column of numbers widens to hold the largest that it could have with the limits so far, and the names get less room. Once they're down to 12 columns, the right of the row is cut off.

### Colors and the chart
- Red means later, and green sooner. On the chart the selection's blue comes before those, and they come before a gap's amber.
- The chart draws running jobs from `now`, in violet with `»` for an edge unless they're selected. The legend names that look if the file has any, and under 100 columns the chart's title is then just "From" and the date.
- Which rows the chart draws a job on is only for the picture. Among jobs of one size, the shortest is left out first.
- A job's ends go to the nearest edges between columns, and one that this leaves no column is drawn in the column that holds its middle. A job that has to be seen, and finds no room there, takes one cell in any column that it touches.
- Shutdowns that are shorter than a column share their one cell even if together they fill the column, and one that lies across two columns is drawn in the one that holds its middle. A longer one takes every row however little of it is in view.
- On a chart of one row, a shutdown that gives up its only cell is drawn in the column beside it. A screen too small for a row of chart has no chart.

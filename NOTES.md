# Notes

## Open questions
None.

## Rules that must always hold
1. Running and waiting jobs together never use more machines than exist.
2. No job runs into a shutdown.
3. A job fills an earlier gap only if it delays nothing ranked above it.
4. No job waits when there's a gap that it could have used.
5. Any suggested time limit really produces the start shown.
6. Every job whose start has changed is listed, with its true old and new starts.
7. Moving a job never loses, repeats or alters a job.
8. All that the screen says, in words or in color, is about the queue that it shows, measured from the one that was loaded.
9. A running job keeps its start and its machines unless it's stopped. Only `e`, an undo or a reset changes its limit.
10. Every loaded job is always there exactly once, either running or waiting.
11. Giving a job more time changes that job's limit, and alters no other job's limit, machines or owner.
12. In every column that a job spans, the chart shows its machines to the row, rounded up or down, whichever job is selected.
13. The chart never hides a whole row's worth of machines that are idle throughout a column, and never shows as idle a whole row's worth that are busy throughout.
14. The selected job and every shutdown in view are always on the chart. On a screen under 80 by 24, that comes before rules 12 and 13.

## Other rules
- Time is counted in whole minutes, and every job is taken to run for its whole limit.
- A job may end in the minute when a shutdown or another job starts.
- All times are on one clock with no daylight saving. A queue that spans a clock change should be written in UTC.
- A shutdown takes every machine. Shutdowns may overlap, and may have begun or ended before `now`.
- A file is refused, with the reason and exit code 1, if it has no `job` line, two jobs with one name (the later line is given), or a job that needs more machines than exist. So is one whose jobs, with the running ones at their whole limits, would pass the year 9999 if they ran one at a time after the last shutdown.
- A file is also refused, at a running job's line, if that job started after `now`, reached its limit at or before `now`, would run into a shutdown from `now` on, or takes the running jobs, added up in file order, past the machines that exist.
- No queue is refused for its size, and undo has no limit.
- Names are compared exactly, so `Okafor` and `okafor` are two owners, each with a total of their own.
- A running job holds its machines until its start plus its limit. Waiting jobs, their gaps and their suggested limits all fit around it.
- Running jobs are listed above rank 1, the soonest to end first, and ties in file order. The program opens with rank 1 selected.
- A running job can't be picked up, rushed or cut, and no waiting job goes higher than rank 1.
- A job that's stopped frees its machines from `now`, joins the bottom of the queue with its whole limit, and stays selected. From then on it's a waiting job, and its change is measured from its real start.
- The work lost is each stopped job's machines times the time that it had run, added up exactly and then rounded up to whole machine-hours. It's shown while any job is stopped, even if it's 0 or no start has changed.
- Changed starts are always measured from the loaded queue, and not from the last edit. The longest delay comes first, and the list scrolls back to its top after each edit.
- "Who pays" adds up each owner's delays, the largest total first. An owner's gains don't cancel them. Totals that don't fit whole on that line are listed after the changed starts.
- Equal delays are listed in order of rank, and equal totals in the order of each owner's highest delayed job.
- Red means later, and green sooner. On the chart the selection's blue comes before those, and they come before a gap's amber.
- The chart draws running jobs from `now`, on the lowest machines, in violet with `»` for an edge unless they're selected. The legend names that look if the file has any, and under 100 columns the chart's title is then just "From" and the date.
- Each suggested limit is the longest that gets its start, and the smallest cut comes first. Two are shown, or three on a screen of 30 rows, and taking one brings up the rest.
- A suggested limit may delay jobs ranked below, which are listed once it's tried.
- A screen of 100 columns also gives each job's smallest cut in the queue, under "Sooner with".
- `e` adds an hour to the limit that the selected job has at that moment, even one that was cut. The job stays selected. A waiting job keeps its rank, and one that's being carried is put down first. A running job ends an hour later, and is listed by its new end.
- `e` is refused if a running job would then run into a shutdown, or if the jobs could then pass the year 9999, reckoned as for a file. It's refused whole, so that one press is always one hour. The reason is shown until the next key, and there's nothing to undo. A carried job is still put down.
- A limit that's longer than the loaded one has `+` before it, a shorter one has `*`, and an equal one has no mark.
- A job keeps a cut or a longer limit when it's moved or stopped. A longer limit doesn't change the work that stopping it loses.
- A column of numbers widens to hold the largest that it could have with the limits so far, and the names get less room. Once they're down to 12 columns, the right of the row is cut off.
- A search ignores case, but not accents. `I`, `i`, `İ` and `ı` all count as one letter.
- One undo takes back a whole carry, from picking up to dropping, or one stop, or one extra hour. A reset has every stopped job running again and every loaded limit back, and can be undone too.
- A date in an earlier or a later year than `now` shows the year in place of the weekday.
- Which rows the chart draws a job on is only for the picture. Among jobs of one size, the shortest is left out first.
- A job's ends go to the nearest edges between columns, and one that this leaves no column is drawn in the column that holds its middle. A job that has to be seen, and finds no room there, takes one cell in any column that it touches.
- Shutdowns that are shorter than a column take one cell of it between them, even if together they fill it. One that lies across two columns is drawn in the one that holds its middle. Any other takes every row, however little of it is in view, but gives up one cell if the selected job would have no other.
- On a chart of one row, a shutdown that gives up its only cell is drawn in the column beside it. A screen too small for a row of chart has no chart.

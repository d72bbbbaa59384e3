# Notes

## Open questions
- **Should jobs that are already running count?** SPEC.md names only a queue and shutdowns, so every machine is free when the rehearsal begins, and every job can be moved.
- **Can a shutdown take only some of the machines?** Here it takes them all.
- **Should clock changes count?** All times are on one clock with no daylight saving. A queue that spans a clock change should be written in UTC.
- **May a suggested limit delay others?** Here it may, but only jobs ranked below, and they're listed once it's tried.
- **How large can a queue be?** SPEC.md gives no size, so none is refused, and undo has no limit. README.md gives the time and memory that this takes. Past some 10,000 jobs, a carry could wait for the drop to redraw, and undo could keep just the order and work the schedule out again.
- **Are `Okafor` and `okafor` one owner?** Here names are compared exactly, so they're two, each with a total of their own.

## Rules that must always hold
1. Jobs never use more machines than exist.
2. No job runs into a shutdown.
3. A job fills an earlier gap only if it delays nothing ranked above it.
4. No job waits when there's a gap that it could have used.
5. Any suggested time limit really produces the start shown.
6. Every job whose start has changed is listed, with its true old and new starts.
7. Moving a job never loses, repeats or alters a job.
8. All that the screen says, in words or in color, is about the queue that it shows, measured from the one that was loaded.

## Other rules
- Time is counted in whole minutes, and every job is taken to run for its whole limit.
- A job may end in the minute when a shutdown or another job starts.
- Shutdowns may overlap, and may have begun or ended before `now`.
- A file is refused, with the reason and exit code 1, if it has no jobs, two jobs with one name, or a job that needs more machines than exist. So is one whose jobs would pass the year 9999 if they ran one at a time after the last shutdown.
- Changed starts are always measured from the loaded queue, and not from the last edit. The longest delay comes first, and the list scrolls back to its top after each edit.
- "Who pays" adds up each owner's delays, the largest total first. An owner's gains don't cancel them. Totals that don't fit whole on that line are listed after the changed starts.
- Equal delays are listed in order of rank, and equal totals in the order of each owner's highest delayed job.
- Red means later, and green sooner. On the chart the selection's blue comes before those, and they come before a gap's amber.
- Each suggested limit is the longest that gets its start, and the smallest cut comes first. Two are shown, or three on a screen of 30 rows, and taking one brings up the rest.
- A screen of 100 columns also gives each job's smallest cut in the queue, under "Sooner with".
- A limit that has been cut stays cut when its job is moved.
- A column of numbers widens to hold the largest that it could have, and the names get less room. Once they're down to 12 columns, the right of the row is cut off.
- A search ignores case, but not accents.
- One undo takes back a whole carry, from picking up to dropping. A reset can be undone too.
- A date in a later year than `now` shows the year in place of the weekday.
- The chart rounds to whole cells, so it may leave out a very small job, but never the selected one or a shutdown. Which machines it draws a job on is only for the picture.

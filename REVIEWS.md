# Reviews

## 2027-01-09, at 8792118

Two bugs were found, in the chart and in searching. No start, limit, suggestion or total was wrong.

### What was tried
All of it was typed into the built program, on a pseudo-terminal.

- The seven cases of the ticket for `e`.
- 1,200 generated files with 70 keys each, one at a time and in bursts, at four screen sizes. The text below the chart was compared with a scheduler written for this review. They mixed ties, overlapping and past shutdowns, a new year and a leap day with carries, stops, cuts, extra hours, undo and reset.
- `e` up to a shutdown and up to the year 9999, scrolling and searching between edits, pasting, resizing, tiny screens, Ctrl-C and signals.
- Files with a byte-order mark, CR LF, bad UTF-8, escape codes, wide characters, keywords as names, bad dates and lengths, and the largest counts. A file through a link, and through a pipe.
- Five queues of 20,000 to 100,000 jobs. The slowest edit took 13 s, with 100,000.

### Bugs
**1. Selecting a small job can wipe a large one off the chart.** Load this at 80 by 24 or 80 by 30, and press End.

    machines 64
    now 2027-01-11 08:00
    job ocean  ann 32 11h
    job genome bob 16 7h
    job probe  cy  2  8h

`genome` should still be seen. It holds a quarter of the cluster for most of the chart's width, and NOTES.md lets the chart leave out only "a very small job". It's there before the key, but afterwards not one cell of it is left, though the top row is idle:

    64 ············································································
       ▶probe                                               ·······················
       ▏ocean                                                                   ···
       ▏                                                                        ···
     0 ▏                                                                        ···

A selected job can also be drawn several times too large. With the same first two lines, give jobs `a` to `g` these machines and limits: 40 3h, 48 9h, 48 7h, 2 10h, 12 6h, 8 5h, 8 4h. At 80 by 24, `g` has one row of the five, which is right for 8 machines of 64. Press End, and it has three, two of them taken from `b` and `c`. In a random queue of 150 jobs, one that had an eighth of the cluster was drawn over all five rows.

**2. A search doesn't ignore case in Turkish names.** This one is small. Load a file that has `job fold Yılmaz 1 1h`, `job dock İpek 1 1h` and `job scan Işık 1 1h`, and search for `YILMAZ`, `ipek` or `ışık`. Each should select its job, since it differs from the owner only in case, and NOTES.md says that "a search ignores case". Each says "No job matches."

### For the owner to decide
- **Frequent short shutdowns can fill the chart.** NOTES.md says that no shutdown is left out. With 15 minutes of shutdown every night, and 80 jobs that each take all 64 machines for 20h, the chart opens as a solid shutdown with one cell of the selected job. The cluster is down 1% of the time.
- **A job that ends less than an hour before a shutdown can't have any more time.** One that ends at 11:30, before a shutdown at 12:00, is refused, and isn't told that 30 minutes are free. This is the open question in NOTES.md.
- **One owner can be listed twice under "Who pays".** Names are compared exactly, so `müller` with the ü as one character and as two gives "müller +1h, müller +1h". They look the same, and neither is that person's total.
- **Names that differ only in the middle look the same at 80 columns.** `benzene_opt_mp2_run01` and `benzene_opt_pbe0_run01` can both be `benzen…un01`. Only the rank, or selecting the job, tells them apart.

## 2027-01-09, at b05a7c5

A second look at the same code, where the review above didn't go. One more bug was found, again in the chart. The two above are still open.

### What was tried
Each finding was seen in the built program, on a pseudo-terminal or in tmux.

- The chart as it opens, against the machines really in use. A model of it searched 56,000 small queues for cases to type in. Also job arrays, and the time scale when zoomed, over months and across 1970.
- 60 sessions of 70 steps that mixed Tab, scrolling, searching and resizing with carries and edits. The selected job was always marked and in sight, in the queue and on the chart.
- Ctrl-Z in a carry, and resizing and replacing the file while suspended. Closing the terminal, redirected input and output, other time zones and locales, and no color.
- Searches in German, Greek and Korean, and names in Thai, Hindi, Hebrew, Japanese and emoji.
- Files cut short, in UTF-16, with CR alone or no-break spaces, and with a job or the heading twice.
- Five shapes of queue, of 2,000 to 30,000 jobs on up to 150,000 machines, some built to split the free machines into small pieces. No key took over 1.3 s.

### Bugs
**3. The chart can leave out large jobs as soon as it opens.** Unlike bug 1, this needs no key, and no small job is selected. Load this at 80 by 24.

    machines 64
    now 2027-01-11 08:00
    job ocean  ann 32 10h
    job genome bob 20 3h
    job mesh   cy  12 4h
    job quake  di  16 11h
    job render ed  16 8h

All five jobs should be seen, since NOTES.md lets the chart leave out only "a very small job". `render` holds a quarter of the cluster from 12:00 to 20:00, which is more than a row's worth for over half of the width. But neither it nor `mesh` has a cell, and `quake`, with the same 16 machines, has two rows:

    64 ▏genome        ▏quake                                                 ······
       ▏              ▏                                                      ······
       ▶ocean                                            ··························
       ▶                                                 ··························
     0 ▶                                                 ··························

They're still missing with `genome` or `quake` selected, when zoomed in, and at 120 by 24. At 80 by 30 they're drawn.

A job can also be left out in favor of a smaller one. With `job ocean ann 32 5h`, `job genome bob 12 4h` and `job probe cy 4 4h`, the chart opens with a row for `probe`, an idle row above it, and nothing of `genome`, which is three times as large.

### For the owner to decide
- **Small jobs can hide a large gap on the chart.** On 64 machines from Mon 08:00, load 200 jobs of one machine, whose limits go from 1h to 12h and round again, then `job big bob 64 4h` and `job mid cy 40 12h`, and press End. At 80 by 24 the chart has no idle cell until Tue 06:00, though 31 machines are idle from 03:00 and 45 from 05:00. The same screen rightly offers `mid` its 40 machines at 05:00. Giving a tiny job an idle cell is deliberate, but gaps are what the staff look for.
- **A shutdown with last year's date is passed over in silence.** NOTES.md allows past shutdowns. With `now 2027-01-11 08:00` and the slip `shutdown 2026-01-11 12:00 6h`, a job of 8h starts at once, and nothing says that the file's only shutdown is over. A running job that would have run through a past shutdown is accepted too.
- **Only NOTES.md says to write a queue in UTC if the clocks change.** README.md and the screen don't. In Berlin's time, with `now 2027-03-28 00:00` and a shutdown at 06:00, a job of 6h starts at once. The clocks go forward that night, so it would really run an hour into the shutdown.

# Reviews

## 2027-01-09, at 8792118

Two bugs were found, in the chart and in searching. No start, limit, suggestion or total was wrong.

### What was tried
All of it was typed into the built program, on a pseudo-terminal.

- The seven cases of the ticket for `e`.
- 1,200 generated files with 70 keys each, one at a time and in bursts, at four screen sizes. The text below the chart was compared with a scheduler written for this review. They mixed ties, overlapping and past shutdowns, a new year and a leap day with carries, stops, cuts, extra hours, undo and reset.
- `e` up to a shutdown and up to the year 9999, scrolling and searching between edits, pasting, resizing, tiny screens, Ctrl-C and signals.
- Files with a byte-order mark, CR LF, bad UTF-8, escape codes, wide characters, keywords as names, bad dates and lengths, and the largest counts. A file through a link, and through a pipe.
- Five queues of 20,000 to 100,000 jobs. The slowest edit took 13 s, with 100,000.

### Bugs
**1. Selecting a small job can wipe a large one off the chart.** Load this at 80 by 24 or 80 by 30, and press End.

    machines 64
    now 2027-01-11 08:00
    job ocean  ann 32 11h
    job genome bob 16 7h
    job probe  cy  2  8h

`genome` should still be seen. It holds a quarter of the cluster for most of the chart's width, and NOTES.md lets the chart leave out only "a very small job". It's there before the key, but afterwards not one cell of it is left, though the top row is idle:

    64 ············································································
       ▶probe                                               ·······················
       ▏ocean                                                                   ···
       ▏                                                                        ···
     0 ▏                                                                        ···

A selected job can also be drawn several times too large. With the same first two lines, give jobs `a` to `g` these machines and limits: 40 3h, 48 9h, 48 7h, 2 10h, 12 6h, 8 5h, 8 4h. At 80 by 24, `g` has one row of the five, which is right for 8 machines of 64. Press End, and it has three, two of them taken from `b` and `c`. In a random queue of 150 jobs, one that had an eighth of the cluster was drawn over all five rows.

**2. A search doesn't ignore case in Turkish names.** This one is small. Load a file that has `job fold Yılmaz 1 1h`, `job dock İpek 1 1h` and `job scan Işık 1 1h`, and search for `YILMAZ`, `ipek` or `ışık`. Each should select its job, since it differs from the owner only in case, and NOTES.md says that "a search ignores case". Each says "No job matches."

### For the owner to decide
- **Frequent short shutdowns can fill the chart.** NOTES.md says that no shutdown is left out. With 15 minutes of shutdown every night, and 80 jobs that each take all 64 machines for 20h, the chart opens as a solid shutdown with one cell of the selected job. The cluster is down 1% of the time.
- **A job that ends less than an hour before a shutdown can't have any more time.** One that ends at 11:30, before a shutdown at 12:00, is refused, and isn't told that 30 minutes are free. This is the open question in NOTES.md.
- **One owner can be listed twice under "Who pays".** Names are compared exactly, so `müller` with the ü as one character and as two gives "müller +1h, müller +1h". They look the same, and neither is that person's total.
- **Names that differ only in the middle look the same at 80 columns.** `benzene_opt_mp2_run01` and `benzene_opt_pbe0_run01` can both be `benzen…un01`. Only the rank, or selecting the job, tells them apart.

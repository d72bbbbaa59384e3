# Batch Queue Rehearsal

This is a full-screen terminal program for the support desk of a computing cluster. When someone asks for a job to be rushed, it shows what that would do to everyone else. You load a queue of jobs, and see when each would start and which small ones slip into the gaps. Then you move a job, stop it or change its time limit, and see who pays. The program only rehearses, and never changes the file.

## Rushing a job

Build the program and load an example, in a terminal of 80 by 24 or more:

    stet build
    tmp/main examples/monday.queue

A chemist wants `catalyst` rushed. Type `/cata` and Enter to find it, and `t` to move it to the top. Eight jobs now start later. Press `u` to undo that, and `1` to try the suggested limit of five hours. It starts 21 hours sooner, and only two jobs pay:

    ─ Machines from Mon 11 Jan 08:00 ──── selected  gap  later  sooner  ░ shutdown──
     64 ▏genome ▏census         ··▏me…···░░░░░░░░░▏quake     ▏glac…·················
        ▏protein ▏··▏galaxy       ▶catal…░░░░░░░░░▏          ▏     ·················
        ▏ocean      ▏             ▶      ░░░░░░░░░▏airfoil       ···················
        ▏           ▏             ▶      ░░░░░░░░░▏              ···················
      0 ▏           ▏             ▶      ░░░░░░░░░▏              ▏render       ·····
        ▏08:00      ▏16:00      ▏Tue 12 Jan ▏08:00      ▏16:00      ▏Wed 13 Jan
     Rank Job        Owner     Machines     Limit Starts           Gap      Change
        2 genome     tanaka          16        5h Mon 11 Jan 08:00                 ┃
        3 galaxy     moreau          56        9h Mon 11 Jan 16:00                 ┃
        4 airfoil    singh           32       10h Tue 12 Jan 12:00                 ┃
        5 protein    tanaka           8        6h Mon 11 Jan 08:00 yes
        6 quake      alvarez         24        7h Tue 12 Jan 12:00
        7 catalyst   okafor          48       *5h Tue 12 Jan 01:00 yes        -21h
    ─ Shorter limits for catalyst ──────────────────────────────────────────────────
     None would help. Enough machines aren't free any sooner.

    ─ Changed starts: 2 later, 1 sooner ──────────────────────────── tab to scroll──
     Who pays: lindqvist +18h, alvarez +3h
       10 glacier    lindqvist Tue 12 Jan 01:00 → Tue 12 Jan 19:00        +18h
       11 render     alvarez   Tue 12 Jan 19:00 → Tue 12 Jan 22:00         +3h
        7 catalyst   okafor    Tue 12 Jan 22:00 → Tue 12 Jan 01:00        -21h

    space pick up  t to top  e +1h  / find  u undo  r reset  + zoom  q quit

From the top down, the screen has four parts:

- **The chart** has time running across and the machines stacked up.
- **The queue** ranks the waiting jobs from 1. "Gap" marks a job that starts before one ranked above it. A limit has `*` if it's shorter than the loaded one, and `+` if it's longer.
- **The shorter limits** are those that would let the selected job start sooner.
- **The changed starts** are measured from the queue as it was loaded, and each begins with its job's rank. "Who pays" adds up each owner's delays, and their gains don't cancel those.

Press `q` to quit.

## Keys

| Key | What it does |
|-|-|
| ↑ ↓ PgUp PgDn Home End | Select a job |
| `/` | Find the next job by a part of its name or owner |
| `t` | Move a waiting job to rank 1 |
| Space | Pick a waiting job up, so that the keys for selecting move it. Space drops it, and Esc puts it back |
| `1` `2` `3` | Try a suggested time limit |
| `e` | Add an hour to the limit of a running or a waiting job |
| `x` | Stop a running job, and put it at the bottom of the queue with its whole limit |
| `u` `r` | Undo, or reset to the loaded queue |
| `+` `-` | Zoom the chart in on the selected job, or out |
| Tab | Switch between the queue and the changed starts, to scroll them and any owners' totals that follow |
| `q` | Quit |

## The queue file

    machines 64
    now 2027-01-11 08:00
    shutdown 2027-01-12 06:00 6h  # its start and its length

    #   name      owner     machines  limit
    job ocean     lindqvist 40        8h
    job catalyst  okafor    48        1d2h30m

    #       name    owner   machines  limit  started
    running genome  tanaka  16        5h     2027-01-11 06:20

The lines may come in any order, and a word that begins with `#` starts a comment.

- `machines` is the size of the cluster, and `now` is when the rehearsal begins. Each is given once.
- A `job` line is a job that's waiting. There has to be at least one, and the first ranks highest. Every job is taken to run for its whole limit.
- A `running` line is a job that has started. There may be any number, but they have to be under way at `now`, fit on the machines together, and end by the next shutdown.
- A `shutdown` takes every machine. There may be any number, and they may overlap or have begun before `now`.

Three things are easy to miss:

- **Write a queue in UTC if it spans a clock change.** All times are on one clock, with no daylight saving.
- **A shutdown that's already over is ignored, without a warning.** So check its year.
- **Names are compared exactly.** `Okafor` and `okafor` are two owners, each with a total of their own. A job's name and its owner are one word each, and no two jobs may have the same name.

## When jobs are already running

    tmp/main examples/busy.queue

Here two jobs are already running, so rushing `catalyst` with `/cata`, Enter and `t` only starts it at 13:00. Type `/ocean` and Enter to see why: `ocean` ends at 13:00, and stopping it would lose 120 machine-hours. Press `x` to try that. Now `catalyst` starts at once, and `ocean` has to begin again on Tuesday.

    ─ From Mon 11 Jan 08:00 ── selected  » running  gap  later  sooner  ░ shutdown──
     64 ▏catalyst              ··················░░░░░░░░░░░░·······················
        ▏                      ▏galaxy           ░░░░░░░░░░░░·······················
        ▏                      ▏                 ░░░░░░░░░░░░▶ocean         ········
        ▏                      ▏                 ░░░░░░░░░░░░▶              ········
      0 »geno…▏protein▏mesh····▏                 ░░░░░░░░░░░░▶              ········
        ▏08:00         ▏16:00         ▏Tue 12 Jan    ▏08:00         ▏16:00
     Rank Job        Owner     Machines     Limit Starts           Gap      Change
      run genome     tanaka          16        5h Mon 11 Jan 06:20
        1 catalyst   okafor          48       12h Mon 11 Jan 08:00           -1d4h
        2 galaxy     moreau          56       10h Mon 11 Jan 20:00             +7h
        3 protein    tanaka           8        4h Mon 11 Jan 11:20 yes      +3h20m
        4 mesh       singh           16        3h Mon 11 Jan 15:20 yes      -7h40m
      ✗ 5 ocean      lindqvist       40        8h Tue 12 Jan 12:00           +1d7h
    ─ Shorter limits for ocean ─────────────────────────────────────────────────────
     None would help. Enough machines aren't free any sooner.

    ─ Changed starts: 3 later, 2 sooner ──────────────────────────── tab to scroll──
     Work lost: 120 machine-hours (✗ marks a stopped job)
     Who pays: lindqvist +1d7h, moreau +7h, tanaka +3h20m
      ✗ 5 ocean      lindqvist Mon 11 Jan 05:00 → Tue 12 Jan 12:00       +1d7h     ┃
        2 galaxy     moreau    Mon 11 Jan 13:00 → Mon 11 Jan 20:00         +7h
        3 protein    tanaka    Mon 11 Jan 08:00 → Mon 11 Jan 11:20      +3h20m
    space pick up  t to top  e +1h  / find  u undo  r reset  + zoom  q quit

Running jobs are listed above rank 1, with `run` for a rank and their real start. They can't be picked up, rushed or cut. `✗` marks one that has been stopped, which waits like any other job from then on.

If `ocean` is nearly out of time instead, press `r` to reset and `e` to give it an hour more. Its limit becomes `+9h`, and moreau and singh each pay an hour. A running job isn't given an hour that would take it into a shutdown, and no job is given one if the queue might then run past the year 9999. The screen says so when that happens.

## What's proved

The program makes three promises, and each is proved for every schedule that it works out:

1. **Jobs never use more machines than exist, or run into a shutdown.** That covers running and waiting jobs together, from `now` on.
2. **A job fills an earlier gap only if it delays nothing ranked above it.** The top of the queue gets the same starts whatever is below.
3. **Any suggested time limit really produces the start that's suggested with it.**

The proofs begin once the file's words have been read as numbers and dates, and stop before the answers are turned into text or cells. So they don't say that a value was read right, that it's printed right, or that the chart keeps to its rules. Those are [only tested](#whats-only-tested).

The rest of this section is proved too.

### The schedule

- No job or shutdown in the file is left out, the waiting jobs are ranked in the file's order, and no two jobs share a name.
- A running job holds its machines from `now` until its start plus its limit, is above every waiting job, and has no suggested limits.
- Each waiting job starts at the first minute when it fits around the shutdowns, the running jobs and the jobs above it. So moving a job up never makes it start later.
- The suggested limits overlook no earlier gap. Each is the longest that gets its start, and the smallest cut comes first.
- The queue gets a schedule however it's rearranged. Unless memory runs out, the scheduler neither crashes nor runs forever.

### The edits

- Every loaded job is always there exactly once, running or waiting. Only a stop, an undo or a reset changes which jobs are running.
- A running job has the start and the machines that it was loaded with. Its limit is never below the loaded one, and only an extra hour, an undo or a reset changes it.
- Moving a job or cutting its limit alters nothing else about any job.
- Stopping a job puts it at the bottom of the queue with its whole limit, and leaves the other jobs unaltered and in their order.
- An extra hour adds exactly 60 minutes to one job's limit, alters nothing else about any job, and leaves the others in their order. A waiting job keeps its rank, and no job above it starts at another time.
- An extra hour is refused exactly when it would take a running job into a shutdown, or the jobs would then pass the year 9999 if they ran one at a time after the last shutdown. A refusal changes nothing, except that a carried job is put down.
- An undo brings back the queue as it was before the last edit, and a whole carry counts as one edit. But if a job has been picked up and not yet moved, an undo only puts it down.
- A reset brings back the loaded jobs, with the same one selected.
- Finding, zooming, and selecting while no job is carried change neither the queue nor what an undo brings back.

### The figures that the screen is drawn from

- The program opens on the schedule of the loaded queue. The figures are always those of the queue that's shown, measured from the loaded one.
- A job is among the changed starts exactly when its start differs from the loaded queue's, with both starts right, and the longest delay comes first. A stopped job's old start is its real one.
- "Who pays" has just the owners of delayed jobs, each once with the sum of their delays, the largest first.
- A waiting job is counted as filling a gap exactly when it starts before a job above it.
- There's a total of work lost exactly when a job is stopped. It's the exact sum of the stopped jobs' machines times the time that they had run, rounded up to machine-hours. What stopping one job would lose is right in the same way.
- Apart from the selected job, the chart counts a job as "running" exactly when it's running, and as "later" or "sooner" exactly when its start has moved that way.

## What's only tested

These things are tested, and not proved:

- Splitting the file into lines and words, reading the values in them, accepting a valid file, and the reasons for refusing one.
- Turning minutes into dates, including when the year 9999 ends.
- Which key does what, including that each digit takes the limit that it's shown beside, and which job a search finds.
- The order in which running jobs are listed, at first and after an extra hour.
- Everything that's drawn, including the ranks, the marks of a stopped job and a changed limit, and each job's place, size and color on the chart.
- That nothing outside the scheduler crashes, such as making an edit, adding up the delays and the work lost, or drawing.

Many of the tests compare the program with a slow scheduler that tries every minute. On small generated files, they compare the text below the chart after each generated key, and the chart's colors, minute by minute, after a move. The rules for what the chart may leave out are checked in each column of generated queues, with every job selected in turn. A script drives the built program on 20,000 jobs, with and without 4,096 more that are running.

## What's checked as it runs

The limits in package.stet let the program read the file that it's given, and write none. Indexes, sums and dates that aren't proved to be in range are checked where they're used. If such a check fails while a key is handled, that key is taken back and the last row says so.

## What the chart may leave out

    tmp/main examples/probe.queue

A few rows can't show everything. The "share" of some machines is their part of the cluster times the chart's rows, so 16 of 64 on five rows is 1.25. Here `probe` has 2 machines, and isn't drawn:

    ─ Machines from Mon 11 Jan 08:00 ──── selected  gap  later  sooner  ░ shutdown──
     64 ············································································
        ▏genome                                        ·····························
        ▶ocean                                                                   ···
        ▶                                                                        ···
      0 ▶                                                                        ···
        ▏08:00       ▏10:00        ▏12:00       ▏14:00       ▏16:00        ▏18:00

Press End to select it. It takes a row from `ocean`, whose share is 2.5, and the idle row stays:

    ─ Machines from Mon 11 Jan 08:00 ──── selected  gap  later  sooner  ░ shutdown──
     64 ············································································
        ▏genome                                        ·····························
        ▶probe                                               ·······················
        ▏ocean                                                                   ···
      0 ▏                                                                        ···
        ▏08:00       ▏10:00        ▏12:00       ▏14:00       ▏16:00        ▏18:00

At every zoom, and whichever job is selected:

- In a column that a job spans from end to end, it has its share, rounded up or down. In no column does it have more than its share, rounded up.
- A column has no more cells of jobs than the share of the most machines in use during it, rounded up, and at least the share of the fewest, rounded down. So one small job may stand for many, and a gap of less than a row or a column may not show.
- Within those bounds, a job with a share of over a half is seen where there's room. The smallest jobs are left out first, for all of their time or a part of it.
- Shutdowns that are shorter than a column take one cell of it between them. Any other takes every row, apart from a cell for the selected job if that has no other.
- The selected job and every shutdown in view are always seen. On a screen under 80 by 24, that comes before the other rules.

Running jobs are drawn lowest. A job is one block, unless it's left out for a while or the idle rows that it finds aren't together. Zoom in to see short jobs and gaps, and use a taller screen to see small ones.

## Speed and memory

A move takes about 0.01 s with 2,000 jobs, 0.1 s with 10,000 and 4 s with 50,000, and so does a stop, an extra hour or each step of a carry. With 50,000 more running, it takes 9 to 13 s. Each edit is kept for undo, which takes about 1 MB with 2,000 jobs and 12 MB with 20,000. It's far more if thousands of jobs each have thousands of suggested limits: 800 MB in a queue of 20,000 that was built for that.

## Working on it

`stet prove` proves the claims, and `stet test --scripts` runs the tests. [AGENTS.md](AGENTS.md) has a map of the code, and [NOTES.md](NOTES.md) has the rules that this page doesn't give.

# Notes

## Open questions
- **Should jobs that are already running count?** SPEC.md names only a queue and shutdowns, so every machine is free when the rehearsal begins, and every job can be moved.
- **Can a shutdown take only some of the machines?** Here it takes them all.
- **Should clock changes count?** All times are on one clock with no daylight saving. A queue that spans a clock change should be written in UTC.

## Rules that must always hold
1. Jobs never use more machines than exist.
2. No job runs into a shutdown.
3. A job fills an earlier gap only if it delays nothing ranked above it.
4. No job waits when there's a gap that it could have used.
5. Any suggested time limit really produces the start shown.
6. Every job whose start has changed is listed, with its true old and new starts.
7. Moving a job never loses, repeats or alters a job.

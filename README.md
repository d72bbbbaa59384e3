# Batch Queue Rehearsal

A full-screen terminal program that shows what reordering a queue of computing jobs would do.

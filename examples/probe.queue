# The chart has no room for probe unless it's selected.
machines 64
now 2027-01-11 08:00

#   name    owner machines  limit
job ocean   ann   32        11h
job genome  bob   16        7h
job probe   cy    2         8h

# Okafor wants catalyst rushed again, but two jobs are already running.
machines 64
now 2027-01-11 08:00
shutdown 2027-01-12 06:00 6h  # firmware

#       name    owner     machines  limit  started
running ocean   lindqvist 40        8h     2027-01-11 05:00
running genome  tanaka    16        5h     2027-01-11 06:20

#   name      owner     machines  limit
job galaxy    moreau    56        10h
job protein   tanaka    8         4h
job catalyst  okafor    48        12h
job mesh      singh     16        3h

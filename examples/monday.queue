# A chemist, Okafor, has asked the support desk to rush catalyst.
machines 64
now 2027-01-11 08:00
shutdown 2027-01-12 06:00 6h  # firmware

#   name      owner     machines  limit
job ocean     lindqvist 40        8h
job genome    tanaka    16        5h
job galaxy    moreau    56        9h
job airfoil   singh     32        10h
job protein   tanaka    8         6h
job quake     alvarez   24        7h
job catalyst  okafor    48        12h
job census    moreau    8         11h
job mesh      singh     16        3h
job glacier   lindqvist 32        4h
job render    alvarez   16        9h
job spectra   okafor    8         1h30m

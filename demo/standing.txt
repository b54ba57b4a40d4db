2027-01-07 09:00 UTC: 1 of 3 roads clear

Needing a supervisor:
road      lane   route  truck  waited  overdue by
Ridge Rd  south  hills  T3     5h 00m  4h 00m

Overdue lanes:
road      lane   route  truck  waited  overdue by
Ridge Rd  south  hills  T3     5h 00m  4h 00m
Main St   west   town   T1     1h 15m  0h 15m

After-storm targets:
route  truck  storm ended       due               first clear       verdict
town   T1     2027-01-07 06:00  2027-01-07 09:00  2027-01-07 06:50  met (unless snow resumes)
hills  T3     2027-01-07 06:00  2027-01-07 10:00  -                 pending (unless snow resumes)

Snowfall reported:
zone    up to             silent for
valley  2027-01-07 06:00  3h 00m
ridge   2027-01-07 06:00  3h 00m

All lanes:
road      lane   condition  snow   salted  inspected  needs a pass at
Main St   east   clear      0 mm   4000 m  -          -
Main St   west   drifted    0 mm   -       -          3200-3600 m
Mill Ln   both   clear      0 mm   -       -          -
Ridge Rd  north  clear      0 mm   -       -          -
Ridge Rd  south  snowy      60 mm  4500 m  -          0-2500 m

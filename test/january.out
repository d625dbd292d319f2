Storage bill for 2026-01: 310.00 for 158.720 kB-days
Days measured: 1. Days estimated from the nearest survey: 30.

Days       Nearest survey  Folder        kB
Jan 1-15   2025-12-31      /here/lab  5.120
Jan 16-31  2026-01-31      /here/lab  5.120

Payer      Measured  Estimated: no survey  Estimated: unreadable  Charge
Grant NIH      0.00                 90.00                  10.00  100.00
Grant NSF      1.00                 60.00                  32.00   93.00
Unclaimed      5.00                 90.00                  22.00  117.00
Total          6.00                240.00                  64.00  310.00

Grant NIH: 100.00
Project  Data         Dates      Days  Mean kB  Share  kB-days  Charge  Basis
mice     data/genome  Jan 1-15     15    2.048    1/2   15.360   30.00  estimated: no survey
mice     mice         Jan 1-20     20    1.536    all   30.720   60.00  estimated: no survey
mice     data         Jan 16-20     5    2.048    1/2    5.120   10.00  estimated: unreadable

Grant NSF: 93.00
Project  Data         Dates      Days  Mean kB  Share  kB-days  Charge  Basis
flies    flies        Jan 31        1    0.512    all    0.512    1.00  measured
flies    data/genome  Jan 1-15     15    2.048    1/2   15.360   30.00  estimated: no survey
flies    flies        Jan 1-30     30    0.512    all   15.360   30.00  estimated: no survey
flies    data         Jan 16-31    16    2.048    1/2   16.384   32.00  estimated: unreadable

Unclaimed: 117.00
Project  Data  Dates      Days  Mean kB  Share  kB-days  Charge  Basis                  Why
-        old   Jan 31        1    1.024    all    1.024    2.00  measured               no project uses it
-        old   Jan 1-30     30    1.024    all   30.720   60.00  estimated: no survey   no project uses it
mice     mice  Jan 31        1    1.536    all    1.536    3.00  measured               no grant for these days
mice     mice  Jan 21-30    10    1.536    all   15.360   30.00  estimated: no survey   no grant for these days
mice     data  Jan 21-31    11    2.048    1/2   11.264   22.00  estimated: unreadable  no grant for these days

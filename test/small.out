READINESS AT RELEASE
Episode                 Release  Copies ready  Served in first minute  Verdict
Moon Bakery 2  2027-01-08 23:00        3 of 3        11,679 of 11,679    ready

READERS
Episode           Came   Served  Turned away: busy  No copy
Moon Bakery 2  288,406  288,406                  0        0
Moon Bakery 1       11       11                  0        0

COPIES
Episode        At start  Moved  Reclaimed  At end  Canceled
Moon Bakery 2         1      2          2       1         0
Moon Bakery 1         1      0          0       1         0

SERVERS
Server   Served  Peak readers/s  Peak disk MB  Sent MB
seoul    69,205       80 of 100      40 of 50        0
busan   131,559       79 of 100      20 of 50       35
daegu    87,653       79 of 100      20 of 50       11

Ready at release: 1 of 1
Readers turned away: 0 of 288,417 (0.00%)
Copies moved: 2 (46 MB sent)
Copies reclaimed: 2
Messages: 6,844 sent, 154 duplicated, 360 lost

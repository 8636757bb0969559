Before:
  lead      -
  track 1   [101][102][103][104][105][106]
  track 2   [201]
  repair    [301][302 in repair]
  departure -
Digging out:
  1. Take 3 from track 1 to lead.
  2. Take 3 from lead to track 2.
  3. Take 2 from track 1 to lead.
  4. Take 1 from lead to departure.
  Car 103 waits on lead.
  Car 104 waits on track 2.
  Car 105 waits on track 2.
  Car 106 waits on track 2.
Putting back:
  1. Take 1 from lead to track 1.
  2. Take 3 from track 2 to lead.
  3. Take 3 from lead to track 1.
After:
  lead      -
  track 1   [101][103][104][105][106]
  track 2   [201]
  repair    [301][302 in repair]
  departure [102]

Before:
  lead      -
  track 1   [101][102][103][104][105][106]
  track 2   [201]
  repair    [301][302 in repair]
  departure -
Making up:
  1. Take 3 from track 1 to lead.
  2. Take 3 from lead to track 2.
  3. Take 2 from track 1 to lead.
  4. Take 1 from lead to departure.
  5. Take 1 from lead to track 1.
  6. Take 3 from track 2 to lead.
  7. Take 3 from lead to track 1.
  8. Take 1 from track 2 to lead.
  9. Take 1 from lead to departure.
  10. Take 3 from track 1 to lead.
  11. Take 2 from lead to departure.
  Car 106 waits on lead.
Putting back:
  1. Take 1 from lead to track 1.
After:
  lead      -
  track 1   [101][103][106]
  track 2   -
  repair    [301][302 in repair]
  departure [102][201][104][105]
The train, from the east end: 105 104 201 102

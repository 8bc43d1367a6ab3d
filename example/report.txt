Samples: 14
  likely mix-up     5
  parent            4
  true cross        2
  self-pollination  1
  stray pollen      1
  undecided         1

Markers: 13 of 14 used
  m12  dropped: failed in 5 of 14 samples

Trays: 2 of size 8x12
  T1  no rotation found: with a half turn, 0 of 7 seedlings fit better and 7 worse
  T2  LOOKS ROTATED: with a half turn, 4 of 4 seedlings fit better and 0 worse

sample  verdict           read  not mother  not father  not self  not cross  cross only  self only  notes
Amber   parent              13                                                                      true crosses among its seedlings: 1 of 7
Blaze   parent              13                                                                      true crosses among its seedlings: 1 of 7
Coral   parent              13                                                                      true crosses among its seedlings: 1 of 3
Dusk    parent              13                                                                      true crosses among its seedlings: 1 of 3
AB-1    true cross          11        0/11        0/11      5/11       0/11         5/5        0/5
AB-2    self-pollination    11        0/11        5/11      0/11       5/11         0/5        5/5
AB-3    stray pollen        11        0/11        3/11      6/11       7/11         2/5        3/5  fits Amber x Coral
AB-4    likely mix-up       11        5/11        5/11     10/11       8/11         3/5        1/5  doesn't fit its mother; fits Coral x Dusk
AB-5    undecided            9         0/9         0/9       3/9        0/9         3/3        0/3  too few markers read in it and its parents; to settle it, run m13
CD-1    true cross          11        0/11        0/11      5/11       0/11         5/5        0/5
AB-6    likely mix-up       11        5/11        5/11     10/11       8/11         3/5        1/5  its tray looks rotated; these may be the readings of CD-3
AB-7    likely mix-up       11        5/11        5/11     10/11       8/11         3/5        1/5  its tray looks rotated; these may be the readings of CD-2
CD-2    likely mix-up       11        4/11        6/11      9/11       8/11         3/5        2/5  its tray looks rotated; these may be the readings of AB-7
CD-3    likely mix-up       11        4/11        6/11      9/11       8/11         3/5        2/5  its tray looks rotated; these may be the readings of AB-6

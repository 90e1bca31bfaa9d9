title Across the Atlantic
start 2027-05-03  # the first stay begins on this day

passage Falmouth to Las Palmas
  stay   0 to 20 weeks
  sail   14 days
  scores 1 1 2 4 7 9 9 8 6 3 1 1
  avoid  Oct 15 to Mar: Biscay gales

passage Las Palmas to St Lucia
  stay   4 to 24 weeks
  sail   21 days
  scores 9 8 8 7 5 3 2 1 1 3 6 8
  avoid  Jun to Nov: hurricanes
  arrive by 2027-12-27: family flies in

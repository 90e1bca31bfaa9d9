# An example only: the scores and seasons are made up, and aren't advice for a real passage.
title Westabout with the trades
start 2027-05-03

passage Falmouth to Las Palmas
  stay   0 to 20 weeks
  sail   14 days
  #      Jan Feb Mar Apr May Jun Jul Aug Sep Oct Nov Dec
  scores 1   1   2   4   7   9   9   8   6   3   1   1
  avoid  Oct 15 to Mar: Biscay gales

passage Las Palmas to St Lucia
  stay   4 to 24 weeks
  sail   21 days
  scores 9   8   8   7   5   3   2   1   1   3   6   8
  avoid  Jun to Nov: hurricanes

passage St Lucia to Panama
  stay   4 to 14 weeks
  sail   9 days
  scores 4   4   6   8   8   5   4   3   2   3   6   5
  avoid  Jun to Nov: hurricanes

passage Panama to the Marquesas
  stay   2 to 6 weeks
  sail   32 days
  scores 4   6   8   9   9   7   6   5   4   3   3   3

passage The Marquesas to Tonga
  stay   6 to 12 weeks  # a 90-day visa
  sail   16 days
  scores 2   2   3   5   8   9   8   8   9   6   3   2
  avoid  Nov to Apr: cyclones

passage Tonga to New Zealand
  stay   4 to 12 weeks
  sail   10 days
  scores 4   3   4   5   5   3   2   2   4   7   9   6
  avoid  Nov 25 to Apr 15: cyclones
  avoid  Jun 15 to Aug: winter

passage New Zealand to Darwin
  stay   16 to 36 weeks
  sail   24 days
  scores 2   2   3   6   9   8   7   6   6   5   3   2
  avoid  Nov to Apr: cyclones

passage Darwin to Réunion
  stay   4 to 16 weeks
  sail   30 days
  scores 1   1   2   4   6   6   6   7   9   8   4   2
  avoid  Nov 15 to Apr: cyclones

passage Réunion to Cape Town
  stay   2 to 8 weeks
  sail   18 days
  scores 6   5   5   4   3   2   2   2   4   7   9   8
  avoid  Dec 15 to Apr 15: cyclones
  avoid  Jun to Aug: winter

passage Cape Town to the Azores
  stay   6 to 22 weeks
  sail   48 days
  scores 6   7   8   9   9   7   5   3   3   4   5   5
  avoid  Aug to Oct: hurricanes

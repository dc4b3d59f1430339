# Prints 1,500 cases in 8,000 tracts by 52 weeks, with all of the totals. Nearly every count is 0.
BEGIN {
  tracts = 8000; weeks = 52
  print_nest("tract", "t", tracts); print_nest("week", "w", weeks)
  printf "mark:,<5,1,4\ntable:,Cases\ncolumns:,week\ntract"
  print_labels("w", weeks)
  for (k = 0; k < 1500; k++) {
    t = 1 + random() % tracts
    w = 1 + random() % weeks
    for (i = 0; i < 2; i++) for (j = 0; j < 2; j++) count[t * i, w * j]++
  }
  for (t = 0; t <= tracts; t++) {
    printf "\nt%d", t
    for (w = 0; w <= weeks; w++) {
      n = ((t, w) in count) ? count[t, w] : 0
      printf ",%s", (is_small(n) ? "<5" : n)
    }
  }
}

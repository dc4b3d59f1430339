# Prints a table of 8,000 tracts by 18 ages, with counts from 5 to 15 and just one that's hidden.
BEGIN {
  tracts = 8000; ages = 18
  print_nest("tract", "t", tracts); print_nest("age", "a", ages)
  printf "mark:,<5,1,4\ntable:,Cases\ncolumns:,age\ntract"
  print_labels("a", ages)
  for (t = 1; t <= tracts; t++) for (a = 1; a <= ages; a++) {
    n = 5 + random() % 11
    if (t == 1 && a == 1) n = 1
    for (i = 0; i < 2; i++) for (j = 0; j < 2; j++) count[t * i, a * j] += n
  }
  for (t = 0; t <= tracts; t++) {
    printf "\nt%d", t
    for (a = 0; a <= ages; a++) printf ",%s", (is_small(count[t, a]) ? "<5" : count[t, a])
  }
}

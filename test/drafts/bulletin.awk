# Prints July's bulletin and the year's table for 3,000 tracts by 18 ages. Both have plain counts,
# and thousands of the second half-year's are small. That's 171,057 combinations.
BEGIN {
  tracts = 3000; ages = 18
  print_nest("tract", "t", tracts); print_nest("age", "a", ages)
  printf "nest:,period,Year,H1,H2\nmark:,*,1\nhide:,*,1,4"
  for (t = 1; t <= tracts; t++) for (a = 1; a <= ages; a++) {
    first = 5 + random() % 40
    second = random() % 60
    for (i = 0; i < 2; i++) for (j = 0; j < 2; j++) {
      count["H1", t * i, a * j] += first
      count["Year", t * i, a * j] += first + second
    }
  }
  split("H1 Year", periods)
  for (p = 1; p <= 2; p++) {
    printf "\ntable:,Cases\n%s", (p == 1 ? "released:\n" : "")
    printf "for:,period,%s\ncolumns:,age\ntract", periods[p]
    print_labels("a", ages)
    for (t = 0; t <= tracts; t++) {
      printf "\nt%d", t
      for (a = 0; a <= ages; a++) printf ",%d", count[periods[p], t, a]
    }
  }
}

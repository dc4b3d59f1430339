# Prints a table of 300 districts by 18 ages by 36 months, with all of its totals: 211,603 figures.
BEGIN {
  districts = 300; ages = 18; months = 36
  print_nest("district", "d", districts)
  print_nest("age", "a", ages)
  print_nest("month", "m", months)
  printf "mark:,<5,1,4\ntable:,Cases\ncolumns:,age\ndistrict,month"
  print_labels("a", ages)
  for (d = 1; d <= districts; d++) for (m = 1; m <= months; m++) for (a = 1; a <= ages; a++) {
    n = random() % 60
    for (i = 0; i < 2; i++) for (j = 0; j < 2; j++) for (k = 0; k < 2; k++)
      count[d * i, m * j, a * k] += n
  }
  for (d = 0; d <= districts; d++) for (m = 0; m <= months; m++) {
    printf "\nd%d,m%d", d, m
    for (a = 0; a <= ages; a++) {
      n = count[d, m, a]
      if (is_small(n)) printf ",<5 [%d]", n; else printf ",%d", n
    }
  }
}

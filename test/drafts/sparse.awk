# Prints a table of 20 by 8 by 6 by 2 by 12, with all of its totals. One count is 2, 30% are from 5
# to 15, and the rest are 0.
BEGIN {
  split("20 8 6 2 12", sizes)
  for (d = 1; d <= 5; d++) print_nest("d" d, "", sizes[d])
  print "mark:,<5,1,4\nmark:,*,5\ntable:,Cases\nd1,d2,d3,d4,d5,count"

  # Counting down puts each total, whose category is 0, after its parts.
  for (a = 20; a >= 0; a--) for (b = 8; b >= 0; b--) for (c = 6; c >= 0; c--)
  for (d = 2; d >= 0; d--) for (e = 12; e >= 0; e--) {
    if (a * b * c * d * e > 0) {
      drawn = random()
      n = (drawn % 10 < 3) ? 5 + drawn % 11 : 0
      if (a * b * c * e == 1) n = (d == 1) ? 2 : 0
      for (i = 0; i < 2; i++) for (j = 0; j < 2; j++) for (k = 0; k < 2; k++)
      for (l = 0; l < 2; l++) for (m = 0; m < 2; m++) count[a * i, b * j, c * k, d * l, e * m] += n
    }
    n = count[a, b, c, d, e] + 0
    printf "%d,%d,%d,%d,%d,%s\n", a, b, c, d, e, (is_small(n) ? "<5" : n)
  }
}

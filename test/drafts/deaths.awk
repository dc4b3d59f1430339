# Prints a draft of N deaths by 30 areas, 16 causes, 12 months and 12 ages. Each dimension has
# groups, and every total is printed. That's 205,632 figures.
function pick(n) { return int(n * (random() / 2147483647) ^ 2) }

function nest(d, whole, parts,  i) {
  printf "nest:,%s,%s", name[d], whole
  for (i = 0; i < parts; i++) printf ",%s", label[d, ++labels[d]] = whole i
  print ""
}

BEGIN {
  split("area cause month age", name); split("5 4 4 3", groups); split("6 4 3 4", in_group)
  for (d = 1; d <= 4; d++) {
    nest(d, label[d, 0] = "x", groups[d])
    for (g = 0; g < groups[d]; g++) nest(d, "x" g, in_group[d])
  }
  print "mark:,<5,1,4\nhide:,<5,1,4\ntable:,Deaths\narea,cause,month,age,count"

  # A label's prefixes are the totals above it.
  while (N--) {
    for (d = 1; d <= 4; d++) x[d] = "x" pick(groups[d]) pick(in_group[d])
    deaths[x[1] "," x[2] "," x[3] "," x[4]]++
  }
  for (place in deaths) {
    split(place, x, ",")
    for (i = 0; i < 81; i++) {
      key = ""
      for (d = 1; d <= 4; d++) key = key substr(x[d], 1, 1 + int(i / 3 ^ (d - 1)) % 3) ","
      count[key] += deaths[place]
    }
  }
  for (a = 0; a < 36; a++) for (c = 0; c < 21; c++) for (m = 0; m < 17; m++) for (g = 0; g < 16; g++) {
    key = label[1, a] "," label[2, c] "," label[3, m] "," label[4, g] ","
    print key (count[key] + 0)
  }
}

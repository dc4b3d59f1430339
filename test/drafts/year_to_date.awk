# Prints a draft with each day's count and the year to date, for AREAS areas and their total, over
# DAYS days. An area has a case on PERCENT of its days.
BEGIN {
  print_nest("area", "a", AREAS)
  for (d = 2; d <= DAYS; d++) print "nest:,period,to" d ",to" d - 1 ",day" d
  print "mark:,<5,1,4\nhide:,<5,1,4\ntable:,Cases\narea,period,count"
  for (d = 1; d <= DAYS; d++) {
    all = 0
    for (a = AREAS; a >= 0; a--) {
      drawn = random()
      n = a ? drawn % 100 < PERCENT : all
      all += n; to_date[a] += n
      print "a" a ",to" d "," to_date[a]
      if (d > 1) print "a" a ",day" d "," n
    }
  }
}

# What the generators in this folder share. Their numbers are the same on every run.
BEGIN { seed = 1 }

# Returns the next random number, which is below 2147483647.
function random() { return seed = seed * 16807 % 2147483647 }

# Prints a total's label and those of its parts, each after a comma: ",a0,a1,a2" for "a" and 2.
function print_labels(prefix, parts,  i) { for (i = 0; i <= parts; i++) printf ",%s%d", prefix, i }

function print_nest(dimension, prefix, parts) {
  printf "nest:,%s", dimension
  print_labels(prefix, parts)
  print ""
}

function is_small(n) { return n >= 1 && n <= 4 }

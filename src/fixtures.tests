// What the worked examples in check.tests, publish.tests and main.tests share.

// A draft as far as the headings of a table by area. A test adds the figures, from line 5.
pub const area_table = "nest:,area,County,North,South\nmark:,<5,1,4\ntable:,Cases\narea,count\n"

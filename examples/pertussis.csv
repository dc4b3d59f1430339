note:,Made-up figures. Counts from 1 to 4 are hidden.
nest:,district,County,North,South,West
nest:,age,All ages,0-17,18-64,65+
nest:,period,2026,Jan-Jun,Jul-Dec
mark:,<5,1,4
hide:,<5,1,4

table:,Cases by district and age
columns:,age
district,0-17,18-64,65+,All ages
North,12,20,<5 [3],35
South,30,41,14,85
West,33,44,25,102
County,75,105,42,222

table:,Children by district in the first half-year
for:,age,0-17
for:,period,Jan-Jun
district,count
North,10
South,16
West,15

table:,Children by district in the second half-year
for:,age,0-17
for:,period,Jul-Dec
district,count
North,<5 [2]
South,14
West,18

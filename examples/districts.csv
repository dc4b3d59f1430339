nest:,district,County,North,South,West
mark:,<5,1,4
hide:,<5,1,4

table:,Cases by district
district,count
North,3
South,20
West,45
County,68

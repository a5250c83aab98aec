Room loads
Room     Use        Area  People
Hall     assembly    180     240
Class 1  classroom    90      45
Class 2  classroom    75      38
Office   office       32       4
Total                        327

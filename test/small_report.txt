Finished 3 orders in 0:02:35.
Units: 5 picked, 2 missing, 0 to recount.
Messages: 471 sent, 0 lost.

Finished orders
Order  Started  Finished  By  Picked  Missing  Recount
A      0:00:00   0:01:17  Bo       3        0        0
B      0:00:04   0:01:23  Bo       1        2        0
C      0:01:32   0:02:35  Bo       1        0        0

Units to follow up
Order  Item  Missing  Recount  Of those, in the cart
B      milk        2        0

Handovers
   Time  Order      At  From  To  Why
0:01:18  B      28.6 m  Ann   Bo  met
0:01:46  C       6.9 m  Ann   Bo  met

Handover points
From  To  Count  Nearest  Median  Farthest
Ann   Bo      2    6.9 m  17.8 m    28.6 m

Pickers' time
Picker  Working  Blocked  Walking  Handover    Radio     Away     Idle
Ann     0:00:50  0:00:37  0:00:14   0:00:04  0:00:00  0:00:00  0:00:48
Bo      0:02:04  0:00:00  0:00:24   0:00:06  0:00:00  0:00:00  0:00:00

Proposed lineup, from the start of the line
Picker  Pace for an average order
Bo                         71.7 s
Ann                        41.7 s
With that lineup the shift takes 0:01:58 instead of 0:02:35,
and pickers are blocked for 0:00:05 instead of 0:00:37.

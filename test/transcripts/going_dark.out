> panels A B C D E
A, B, C, D and E may make changes.
  Timetable 0 was installed on A, B, C, D and E.
    This group has 5 of 5, a majority.

> change A 06:00 21
A, B, C, D and E may make changes.
  Timetable 0 was installed on A, B, C, D and E.
    This group has 5 of 5, a majority.
A, B, C, D and E recorded A's attempt at timetable 1.
A, B, C, D and E committed timetable 1: 06:00 21°C.

> auto on
Automatic regrouping is on.

> off E
A, B, C and D may make changes.
  Timetable 1 was decided by A, B, C, D and E.
    This group has 4 of 5, a majority.
A starts a regroup.
A, B, C and D recorded A's attempt at timetable 2.
A, B, C and D committed timetable 2: 06:00 21°C.

> off D
A, B and C may make changes.
  Timetable 2 was decided by A, B, C and D.
    This group has 3 of 4, a majority.
A starts a regroup.
A, B and C recorded A's attempt at timetable 3.
A, B and C committed timetable 3: 06:00 21°C.

> off C
A and B may make changes.
  Timetable 3 was decided by A, B and C.
    This group has 2 of 3, a majority.
  A fixed majority would have needed 3 of all 5.
A starts a regroup.
A and B recorded A's attempt at timetable 4.
A and B committed timetable 4: 06:00 21°C.

> off B
A may make changes.
  Timetable 4 was decided by A and B.
    This group has 1 of 2, exactly half, with the top-ranked A.
  A fixed majority would have needed 3 of all 5.
A starts a regroup.
A recorded A's attempt at timetable 5.
A committed timetable 5: 06:00 21°C.

> change A 22:00 16
A may make changes.
  Timetable 5 was decided by A.
    This group has 1 of 1, a majority.
  A fixed majority would have needed 3 of all 5.
A recorded A's attempt at timetable 6.
A committed timetable 6: 06:00 21°C, 22:00 16°C.

> on B C D E
A, B, C, D and E may make changes.
  Timetable 6 was decided by A.
    This group has 1 of 1, a majority.
A starts a regroup.
A, B, C, D and E recorded A's attempt at timetable 7.
A, B, C, D and E committed timetable 7: 06:00 21°C, 22:00 16°C.

> status
Automatic regrouping is on.
A is on, with timetable 7: 06:00 21°C, 22:00 16°C.
B is on, with timetable 7: 06:00 21°C, 22:00 16°C.
C is on, with timetable 7: 06:00 21°C, 22:00 16°C.
D is on, with timetable 7: 06:00 21°C, 22:00 16°C.
E is on, with timetable 7: 06:00 21°C, 22:00 16°C.
A, B, C, D and E may make changes.
  Timetable 7 was decided by A, B, C, D and E.
    This group has 5 of 5, a majority.


> panels A B C D E
A, B, C, D and E may make changes.
  Timetable 0 was installed on A, B, C, D and E.
    This group has 5 of 5, a majority.

> auto on
Automatic regrouping is on.

> off A B C
D and E may not make changes.
  Timetable 0 was installed on A, B, C, D and E.
    This group has 2 of 5, which is too few.

> on C
C, D and E may make changes.
  Timetable 0 was installed on A, B, C, D and E.
    This group has 3 of 5, a majority.
C starts a regroup.
C, D and E recorded C's attempt at timetable 1.
C, D and E committed timetable 1: no heating.

> join
C, D and E may make changes.
  Timetable 1 was decided by C, D and E.
    This group has 3 of 3, a majority.

> on B
B, C, D and E may make changes.
  Timetable 1 was decided by C, D and E.
    This group has 3 of 3, a majority.
B starts a regroup.
B, C, D and E recorded B's attempt at timetable 2.
B, C, D and E committed timetable 2: no heating.

> split B E
B and E may make changes.
  Timetable 2 was decided by B, C, D and E.
    This group has 2 of 4, exactly half, with the top-ranked B.
  A fixed majority would have needed 3 of all 5.
C and D may not make changes.
  Timetable 2 was decided by B, C, D and E.
    This group has 2 of 4, exactly half, but lacks the top-ranked B.
B starts a regroup.
B and E recorded B's attempt at timetable 3.
B and E committed timetable 3: no heating.

> auto off
Automatic regrouping is off.

> join
B, C, D and E may make changes.
  Timetable 3 was decided by B and E.
    This group has 2 of 2, a majority.

> status
A is off, with timetable 0: no heating.
B is on, with timetable 3: no heating.
C is on, with timetable 2: no heating.
D is on, with timetable 2: no heating.
E is on, with timetable 3: no heating.
B, C, D and E may make changes.
  Timetable 3 was decided by B and E.
    This group has 2 of 2, a majority.


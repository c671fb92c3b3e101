> panels A B C D
A, B, C and D may make changes.
  Timetable 0 was installed on A, B, C and D.
    This group has 4 of 4, a majority.

> prefer D
The ranking is D, A, B and C.
A new ranking counts only once a change or a regroup is committed.

> regroup A
A, B, C and D may make changes.
  Timetable 0 was installed on A, B, C and D.
    This group has 4 of 4, a majority.
A, B, C and D recorded A's attempt at timetable 1.
A, B, C and D committed timetable 1: no heating.

> split A B | C D
A and B may not make changes.
  Timetable 1 was decided by A, B, C and D.
    This group has 2 of 4, exactly half, but lacks the top-ranked D.
C and D may make changes.
  Timetable 1 was decided by A, B, C and D.
    This group has 2 of 4, exactly half, with the top-ranked D.
  A fixed majority would have needed 3 of all 4.

> change A 06:00 18
A and B may not make changes.
  Timetable 1 was decided by A, B, C and D.
    This group has 2 of 4, exactly half, but lacks the top-ranked D.
The change is refused.

> change C 06:00 21
C and D may make changes.
  Timetable 1 was decided by A, B, C and D.
    This group has 2 of 4, exactly half, with the top-ranked D.
  A fixed majority would have needed 3 of all 4.
C and D recorded C's attempt at timetable 2.
C and D committed timetable 2: 06:00 21°C.


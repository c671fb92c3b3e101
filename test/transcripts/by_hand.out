> panels A B C
A, B and C may make changes.
  Timetable 0 was installed on A, B and C.
    This group has 3 of 3, a majority.

> off C
A and B may make changes.
  Timetable 0 was installed on A, B and C.
    This group has 2 of 3, a majority.

> change A 06:00 21
A and B may make changes.
  Timetable 0 was installed on A, B and C.
    This group has 2 of 3, a majority.
A and B recorded A's attempt at timetable 1.
A and B committed timetable 1: 06:00 21°C.

> regroup C
C has no power, so the regroup can't be entered there.

> split C
A and B may make changes.
  Timetable 1 was decided by A and B.
    This group has 2 of 2, a majority.

> on C
A and B may make changes.
  Timetable 1 was decided by A and B.
    This group has 2 of 2, a majority.
C may not make changes.
  Timetable 0 was installed on A, B and C.
    This group has 1 of 3, which is too few.

> regroup C
C may not make changes.
  Timetable 0 was installed on A, B and C.
    This group has 1 of 3, which is too few.
The regroup is refused.

> join
A, B and C may make changes.
  Timetable 1 was decided by A and B.
    This group has 2 of 2, a majority.

> regroup C
A, B and C may make changes.
  Timetable 1 was decided by A and B.
    This group has 2 of 2, a majority.
A, B and C recorded C's attempt at timetable 2.
A, B and C committed timetable 2: 06:00 21°C.

> regroup B
A, B and C may make changes.
  Timetable 2 was decided by A, B and C.
    This group has 3 of 3, a majority.
A, B and C recorded B's attempt at timetable 3.
A, B and C committed timetable 3: 06:00 21°C.

> status
A is on, with timetable 3: 06:00 21°C.
B is on, with timetable 3: 06:00 21°C.
C is on, with timetable 3: 06:00 21°C.
A, B and C may make changes.
  Timetable 3 was decided by A, B and C.
    This group has 3 of 3, a majority.


> panels A B C
A, B and C may make changes.
  Timetable 0 was installed on A, B and C.
    This group has 3 of 3, a majority.

> change A 06:00 21 until attempt
A, B and C may make changes.
  Timetable 0 was installed on A, B and C.
    This group has 3 of 3, a majority.
A sent the attempt, which is paused on its way.

> off A
B and C may make changes.
  Timetable 0 was installed on A, B and C.
    This group has 2 of 3, a majority.

> on A
A, B and C may make changes.
  Timetable 0 was installed on A, B and C.
    This group has 3 of 3, a majority.

> resume
A, B and C recorded A's attempt at timetable 1.
A, B and C may make changes.
  Timetable 0 was installed on A, B and C.
    This group has 3 of 3, a majority.
  A's attempt at timetable 1, among A, B and C, may have succeeded.
    This group has 3 of 3, a majority.

> regroup C
A, B and C may make changes.
  Timetable 0 was installed on A, B and C.
    This group has 3 of 3, a majority.
  A's attempt at timetable 1, among A, B and C, may have succeeded.
    This group has 3 of 3, a majority.
The regroup builds on A's attempt at timetable 1, so as not to undo it.
A, B and C recorded C's attempt at timetable 2.
A, B and C committed timetable 2: 06:00 21°C.


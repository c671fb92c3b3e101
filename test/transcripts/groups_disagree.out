> panels A B C D E
A, B, C, D and E may make changes.
  Timetable 0 was installed on A, B, C, D and E.
    This group has 5 of 5, a majority.

> change A 06:00 30 until attempt
A, B, C, D and E may make changes.
  Timetable 0 was installed on A, B, C, D and E.
    This group has 5 of 5, a majority.
A sent the attempt, which is paused on its way.

> off E
A, B, C and D may make changes.
  Timetable 0 was installed on A, B, C, D and E.
    This group has 4 of 5, a majority.

> resume
A, B, C and D recorded A's attempt at timetable 1.
E missed A's attempt at timetable 1.
A gave up on timetable 1, with no word from E.
A, B, C and D may make changes.
  Timetable 0 was installed on A, B, C, D and E.
    This group has 4 of 5, a majority.
  A's attempt at timetable 1, among A, B, C, D and E, may have succeeded.
    This group has 4 of 5, a majority.

> on E
A, B, C, D and E may make changes.
  Timetable 0 was installed on A, B, C, D and E.
    This group has 5 of 5, a majority.
  A's attempt at timetable 1 failed, since E never recorded it.

> split D E
A, B and C may make changes.
  Timetable 0 was installed on A, B, C, D and E.
    This group has 3 of 5, a majority.
  A's attempt at timetable 1, among A, B, C, D and E, may have succeeded.
    This group has 3 of 5, a majority.
D and E may not make changes.
  Timetable 0 was installed on A, B, C, D and E.
    This group has 2 of 5, which is too few.
  A's attempt at timetable 1 failed, since E never recorded it.

> regroup D
D and E may not make changes.
  Timetable 0 was installed on A, B, C, D and E.
    This group has 2 of 5, which is too few.
  A's attempt at timetable 1 failed, since E never recorded it.
The regroup is refused.

> regroup A
A, B and C may make changes.
  Timetable 0 was installed on A, B, C, D and E.
    This group has 3 of 5, a majority.
  A's attempt at timetable 1, among A, B, C, D and E, may have succeeded.
    This group has 3 of 5, a majority.
The regroup builds on A's attempt at timetable 1, so as not to undo it.
A, B and C recorded A's attempt at timetable 2.
A, B and C committed timetable 2: 06:00 30°C.


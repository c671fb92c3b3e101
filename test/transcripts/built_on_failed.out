> panels A B C
A, B and C may make changes.
  Timetable 0 was installed on A, B and C.
    This group has 3 of 3, a majority.

> change A 06:00 30 until attempt
A, B and C may make changes.
  Timetable 0 was installed on A, B and C.
    This group has 3 of 3, a majority.
A sent the attempt, which is paused on its way.

> off B
A and C may make changes.
  Timetable 0 was installed on A, B and C.
    This group has 2 of 3, a majority.

> resume
A and C recorded A's attempt at timetable 1.
B missed A's attempt at timetable 1.
A gave up on timetable 1, with no word from B.
A and C may make changes.
  Timetable 0 was installed on A, B and C.
    This group has 2 of 3, a majority.
  A's attempt at timetable 1, among A, B and C, may have succeeded.
    This group has 2 of 3, a majority.

> change A 22:00 16 until attempt
A and C may make changes.
  Timetable 0 was installed on A, B and C.
    This group has 2 of 3, a majority.
  A's attempt at timetable 1, among A, B and C, may have succeeded.
    This group has 2 of 3, a majority.
The change builds on A's attempt at timetable 1, so as not to undo it.
A sent the attempt, which is paused on its way.

> off C
A may not make changes.
  Timetable 0 was installed on A, B and C.
    This group has 1 of 3, which is too few.
  A's attempt at timetable 1, among A, B and C, may have succeeded.
    This group has 1 of 3, which is too few.

> resume
A recorded A's attempt at timetable 2.
C missed A's attempt at timetable 2.
A gave up on timetable 2, with no word from C.
A may not make changes.
  Timetable 0 was installed on A, B and C.
    This group has 1 of 3, which is too few.
  A's attempt at timetable 1, among A, B and C, may have succeeded.
    This group has 1 of 3, which is too few.
  A's attempt at timetable 2, among A and C, may have succeeded.
    This group has 1 of 2, exactly half, with the top-ranked A.

> on B
A and B may make changes.
  Timetable 0 was installed on A, B and C.
    This group has 2 of 3, a majority.
  A's attempt at timetable 2, among A and C, may have succeeded.
    This group has 1 of 2, exactly half, with the top-ranked A.
  A's attempt at timetable 1 failed, since B never recorded it.
    But A's attempt at timetable 2 built on it, so its change may still take effect.

> regroup A
A and B may make changes.
  Timetable 0 was installed on A, B and C.
    This group has 2 of 3, a majority.
  A's attempt at timetable 2, among A and C, may have succeeded.
    This group has 1 of 2, exactly half, with the top-ranked A.
  A's attempt at timetable 1 failed, since B never recorded it.
    But A's attempt at timetable 2 built on it, so its change may still take effect.
The regroup builds on A's attempt at timetable 2, so as not to undo it.
A and B recorded A's attempt at timetable 3.
A and B committed timetable 3: 06:00 30°C, 22:00 16°C.


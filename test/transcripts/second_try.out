> panels A B C
A, B and C may make changes.
  Timetable 0 was installed on A, B and C.
    This group has 3 of 3, a majority.

> change A 06:00 30 until attempt
A, B and C may make changes.
  Timetable 0 was installed on A, B and C.
    This group has 3 of 3, a majority.
A sent the attempt, which is paused on its way.

> off B
A and C may make changes.
  Timetable 0 was installed on A, B and C.
    This group has 2 of 3, a majority.

> resume
A and C recorded A's attempt at timetable 1.
B missed A's attempt at timetable 1.
A gave up on timetable 1, with no word from B.
A and C may make changes.
  Timetable 0 was installed on A, B and C.
    This group has 2 of 3, a majority.
  A's attempt at timetable 1, among A, B and C, may have succeeded.
    This group has 2 of 3, a majority.

> on B
A, B and C may make changes.
  Timetable 0 was installed on A, B and C.
    This group has 3 of 3, a majority.
  A's attempt at timetable 1 failed, since B never recorded it.

> change A 06:00 21 until attempt
A, B and C may make changes.
  Timetable 0 was installed on A, B and C.
    This group has 3 of 3, a majority.
  A's attempt at timetable 1 failed, since B never recorded it.
A sent the attempt, which is paused on its way.

> off C
A and B may make changes.
  Timetable 0 was installed on A, B and C.
    This group has 2 of 3, a majority.
  A's attempt at timetable 1 failed, since B never recorded it.

> resume
A and B recorded A's attempt at timetable 1 (try 2).
C missed A's attempt at timetable 1 (try 2).
A gave up on timetable 1, with no word from C.
A and B may make changes.
  Timetable 0 was installed on A, B and C.
    This group has 2 of 3, a majority.
  A's attempt at timetable 1 (try 2), among A, B and C, may have succeeded.
    This group has 2 of 3, a majority.
  A's attempt at timetable 1 failed, since B never recorded it.

> status
A is on, with timetable 0: no heating.
  It remembers A's attempt at timetable 1.
  It remembers A's attempt at timetable 1 (try 2).
B is on, with timetable 0: no heating.
  It remembers A's attempt at timetable 1 (try 2).
C is off, with timetable 0: no heating.
  It remembers A's attempt at timetable 1.
A and B may make changes.
  Timetable 0 was installed on A, B and C.
    This group has 2 of 3, a majority.
  A's attempt at timetable 1 (try 2), among A, B and C, may have succeeded.
    This group has 2 of 3, a majority.
  A's attempt at timetable 1 failed, since B never recorded it.

> regroup A
A and B may make changes.
  Timetable 0 was installed on A, B and C.
    This group has 2 of 3, a majority.
  A's attempt at timetable 1 (try 2), among A, B and C, may have succeeded.
    This group has 2 of 3, a majority.
  A's attempt at timetable 1 failed, since B never recorded it.
The regroup builds on A's attempt at timetable 1 (try 2), so as not to undo it.
A and B recorded A's attempt at timetable 2.
A and B committed timetable 2: 06:00 21°C.


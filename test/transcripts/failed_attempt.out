> panels A B C
A, B and C may make changes.
  Timetable 0 was installed on A, B and C.
    This group has 3 of 3, a majority.

> change A 06:00 30 until attempt
A, B and C may make changes.
  Timetable 0 was installed on A, B and C.
    This group has 3 of 3, a majority.
A sent the attempt, which is paused on its way.

> off C
A and B may make changes.
  Timetable 0 was installed on A, B and C.
    This group has 2 of 3, a majority.

> resume
A and B recorded A's attempt at timetable 1.
C missed A's attempt at timetable 1.
A gave up on timetable 1, with no word from C.
A and B may make changes.
  Timetable 0 was installed on A, B and C.
    This group has 2 of 3, a majority.
  A's attempt at timetable 1, among A, B and C, may have succeeded.
    This group has 2 of 3, a majority.

> on C
A, B and C may make changes.
  Timetable 0 was installed on A, B and C.
    This group has 3 of 3, a majority.
  A's attempt at timetable 1 failed, since C never recorded it.

> auto on
Automatic regrouping is on.
A starts a regroup.
A, B and C recorded A's attempt at timetable 1 (try 2).
A, B and C committed timetable 1: no heating.

> off C
A and B may make changes.
  Timetable 1 was decided by A, B and C.
    This group has 2 of 3, a majority.
A starts a regroup.
A and B recorded A's attempt at timetable 2.
A and B committed timetable 2: no heating.

> change A 22:00 16
A and B may make changes.
  Timetable 2 was decided by A and B.
    This group has 2 of 2, a majority.
A and B recorded A's attempt at timetable 3.
A and B committed timetable 3: 22:00 16°C.


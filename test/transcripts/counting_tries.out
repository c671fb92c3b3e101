> panels A B C
A, B and C may make changes.
  Timetable 0 was installed on A, B and C.
    This group has 3 of 3, a majority.

> change A 06:00 21 until attempt
A, B and C may make changes.
  Timetable 0 was installed on A, B and C.
    This group has 3 of 3, a majority.
A sent the attempt, which is paused on its way.

> off A B C
No panel has power.

> resume
A, B and C missed A's attempt at timetable 1.
No panel has power.

> on A
A may not make changes.
  Timetable 0 was installed on A, B and C.
    This group has 1 of 3, which is too few.

> change A 06:00 21
A may not make changes.
  Timetable 0 was installed on A, B and C.
    This group has 1 of 3, which is too few.
The change is refused.

> on B C
A, B and C may make changes.
  Timetable 0 was installed on A, B and C.
    This group has 3 of 3, a majority.

> change B 06:00 21 until attempt
A, B and C may make changes.
  Timetable 0 was installed on A, B and C.
    This group has 3 of 3, a majority.
B sent the attempt, which is paused on its way.

> off C
A and B may make changes.
  Timetable 0 was installed on A, B and C.
    This group has 2 of 3, a majority.

> resume
A and B recorded B's attempt at timetable 1.
C missed B's attempt at timetable 1.
B gave up on timetable 1, with no word from C.
A and B may make changes.
  Timetable 0 was installed on A, B and C.
    This group has 2 of 3, a majority.
  B's attempt at timetable 1, among A, B and C, may have succeeded.
    This group has 2 of 3, a majority.

> on C
A, B and C may make changes.
  Timetable 0 was installed on A, B and C.
    This group has 3 of 3, a majority.
  B's attempt at timetable 1 failed, since C never recorded it.

> regroup A until attempt
A, B and C may make changes.
  Timetable 0 was installed on A, B and C.
    This group has 3 of 3, a majority.
  B's attempt at timetable 1 failed, since C never recorded it.
A sent the attempt, which is paused on its way.

> off C
A and B may make changes.
  Timetable 0 was installed on A, B and C.
    This group has 2 of 3, a majority.
  B's attempt at timetable 1, among A, B and C, may have succeeded.
    This group has 2 of 3, a majority.

> resume
A and B recorded A's attempt at timetable 1 (try 2).
C missed A's attempt at timetable 1 (try 2).
A gave up on timetable 1, with no word from C.
A and B may make changes.
  Timetable 0 was installed on A, B and C.
    This group has 2 of 3, a majority.
  B's attempt at timetable 1, among A, B and C, may have succeeded.
    This group has 2 of 3, a majority.
  A's attempt at timetable 1 (try 2), among A, B and C, may have succeeded.
    This group has 2 of 3, a majority.

> on C
A, B and C may make changes.
  Timetable 0 was installed on A, B and C.
    This group has 3 of 3, a majority.
  B's attempt at timetable 1 failed, since C never recorded it.
  A's attempt at timetable 1 (try 2) failed, since C never recorded it.

> change A 06:00 21
A, B and C may make changes.
  Timetable 0 was installed on A, B and C.
    This group has 3 of 3, a majority.
  B's attempt at timetable 1 failed, since C never recorded it.
  A's attempt at timetable 1 (try 2) failed, since C never recorded it.
A, B and C recorded A's attempt at timetable 1 (try 3).
A, B and C committed timetable 1: 06:00 21°C.


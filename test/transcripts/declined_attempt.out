> panels A B C
A, B and C may make changes.
  Timetable 0 was installed on A, B and C.
    This group has 3 of 3, a majority.

> change A 06:00 21 until attempt
A, B and C may make changes.
  Timetable 0 was installed on A, B and C.
    This group has 3 of 3, a majority.
A sent the attempt, which is paused on its way.

> split C
A and B may make changes.
  Timetable 0 was installed on A, B and C.
    This group has 2 of 3, a majority.
C may not make changes.
  Timetable 0 was installed on A, B and C.
    This group has 1 of 3, which is too few.

> change C 07:00 5
C may not make changes.
  Timetable 0 was installed on A, B and C.
    This group has 1 of 3, which is too few.
The change is refused.

> join
A, B and C may make changes.
  Timetable 0 was installed on A, B and C.
    This group has 3 of 3, a majority.

> resume
A and B recorded A's attempt at timetable 1.
C declined A's attempt at timetable 1, having answered a later request.
A gave up on timetable 1, with no word from C.
A, B and C may make changes.
  Timetable 0 was installed on A, B and C.
    This group has 3 of 3, a majority.
  A's attempt at timetable 1 failed, since C never recorded it.

> status
A is on, with timetable 0: no heating.
  It remembers A's attempt at timetable 1.
B is on, with timetable 0: no heating.
  It remembers A's attempt at timetable 1.
C is on, with timetable 0: no heating.
A, B and C may make changes.
  Timetable 0 was installed on A, B and C.
    This group has 3 of 3, a majority.
  A's attempt at timetable 1 failed, since C never recorded it.

> change C 22:00 16
A, B and C may make changes.
  Timetable 0 was installed on A, B and C.
    This group has 3 of 3, a majority.
  A's attempt at timetable 1 failed, since C never recorded it.
A, B and C recorded C's attempt at timetable 1.
A, B and C committed timetable 1: 22:00 16°C.


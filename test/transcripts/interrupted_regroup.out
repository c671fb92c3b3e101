> panels A B C D E
A, B, C, D and E may make changes.
  Timetable 0 was installed on A, B, C, D and E.
    This group has 5 of 5, a majority.

> split D E
A, B and C may make changes.
  Timetable 0 was installed on A, B, C, D and E.
    This group has 3 of 5, a majority.
D and E may not make changes.
  Timetable 0 was installed on A, B, C, D and E.
    This group has 2 of 5, which is too few.

> regroup A until commit
A, B and C may make changes.
  Timetable 0 was installed on A, B, C, D and E.
    This group has 3 of 5, a majority.
A, B and C recorded A's attempt at timetable 1.
A sent the commit, which is paused on its way.

> split A B
A and B may not make changes.
  Timetable 0 was installed on A, B, C, D and E.
    This group has 2 of 5, which is too few.
  A's attempt at timetable 1, among A, B and C, may have succeeded.
    This group has 2 of 3, a majority.
C, D and E may not make changes.
  Timetable 0 was installed on A, B, C, D and E.
    This group has 3 of 5, a majority.
  A's attempt at timetable 1, among A, B and C, may have succeeded.
    This group has 1 of 3, which is too few.

> resume
A and B committed timetable 1: no heating.
C missed the commit of timetable 1.
A and B may make changes.
  Timetable 1 was decided by A, B and C.
    This group has 2 of 3, a majority.
  A fixed majority would have needed 3 of all 5.
C, D and E may not make changes.
  Timetable 0 was installed on A, B, C, D and E.
    This group has 3 of 5, a majority.
  A's attempt at timetable 1, among A, B and C, may have succeeded.
    This group has 1 of 3, which is too few.

> change D 06:00 15
C, D and E may not make changes.
  Timetable 0 was installed on A, B, C, D and E.
    This group has 3 of 5, a majority.
  A's attempt at timetable 1, among A, B and C, may have succeeded.
    This group has 1 of 3, which is too few.
The change is refused.

> regroup B
A and B may make changes.
  Timetable 1 was decided by A, B and C.
    This group has 2 of 3, a majority.
  A fixed majority would have needed 3 of all 5.
A and B recorded B's attempt at timetable 2.
A and B committed timetable 2: no heating.

> status
A is on, with timetable 2: no heating.
B is on, with timetable 2: no heating.
C is on, with timetable 0: no heating.
  It remembers A's attempt at timetable 1.
D is on, with timetable 0: no heating.
E is on, with timetable 0: no heating.
A and B may make changes.
  Timetable 2 was decided by A and B.
    This group has 2 of 2, a majority.
  A fixed majority would have needed 3 of all 5.
C, D and E may not make changes.
  Timetable 0 was installed on A, B, C, D and E.
    This group has 3 of 5, a majority.
  A's attempt at timetable 1, among A, B and C, may have succeeded.
    This group has 1 of 3, which is too few.


> panels A B C D E
A, B, C, D and E may make changes.
  Timetable 0 was installed on A, B, C, D and E.
    This group has 5 of 5, a majority.

> change A 06:00 30 until attempt
A, B, C, D and E may make changes.
  Timetable 0 was installed on A, B, C, D and E.
    This group has 5 of 5, a majority.
A sent the attempt, which is paused on its way.

> off E
A, B, C and D may make changes.
  Timetable 0 was installed on A, B, C, D and E.
    This group has 4 of 5, a majority.

> resume
A, B, C and D recorded A's attempt at timetable 1.
E missed A's attempt at timetable 1.
A gave up on timetable 1, with no word from E.
A, B, C and D may make changes.
  Timetable 0 was installed on A, B, C, D and E.
    This group has 4 of 5, a majority.
  A's attempt at timetable 1, among A, B, C, D and E, may have succeeded.
    This group has 4 of 5, a majority.

> change B 12:00 19 until attempt
A, B, C and D may make changes.
  Timetable 0 was installed on A, B, C, D and E.
    This group has 4 of 5, a majority.
  A's attempt at timetable 1, among A, B, C, D and E, may have succeeded.
    This group has 4 of 5, a majority.
The change builds on A's attempt at timetable 1, so as not to undo it.
B sent the attempt, which is paused on its way.

> off D
A, B and C may make changes.
  Timetable 0 was installed on A, B, C, D and E.
    This group has 3 of 5, a majority.
  A's attempt at timetable 1, among A, B, C, D and E, may have succeeded.
    This group has 3 of 5, a majority.

> resume
A, B and C recorded B's attempt at timetable 2.
D missed B's attempt at timetable 2.
B gave up on timetable 2, with no word from D.
A, B and C may make changes.
  Timetable 0 was installed on A, B, C, D and E.
    This group has 3 of 5, a majority.
  A's attempt at timetable 1, among A, B, C, D and E, may have succeeded.
    This group has 3 of 5, a majority.
  B's attempt at timetable 2, among A, B, C and D, may have succeeded.
    This group has 3 of 4, a majority.

> regroup A until attempt
A, B and C may make changes.
  Timetable 0 was installed on A, B, C, D and E.
    This group has 3 of 5, a majority.
  A's attempt at timetable 1, among A, B, C, D and E, may have succeeded.
    This group has 3 of 5, a majority.
  B's attempt at timetable 2, among A, B, C and D, may have succeeded.
    This group has 3 of 4, a majority.
The regroup builds on B's attempt at timetable 2, so as not to undo it.
A sent the attempt, which is paused on its way.

> off C
A and B may not make changes.
  Timetable 0 was installed on A, B, C, D and E.
    This group has 2 of 5, which is too few.
  A's attempt at timetable 1, among A, B, C, D and E, may have succeeded.
    This group has 2 of 5, which is too few.
  B's attempt at timetable 2, among A, B, C and D, may have succeeded.
    This group has 2 of 4, exactly half, with the top-ranked A.

> resume
A and B recorded A's attempt at timetable 3.
C missed A's attempt at timetable 3.
A gave up on timetable 3, with no word from C.
A and B may not make changes.
  Timetable 0 was installed on A, B, C, D and E.
    This group has 2 of 5, which is too few.
  A's attempt at timetable 1, among A, B, C, D and E, may have succeeded.
    This group has 2 of 5, which is too few.
  B's attempt at timetable 2, among A, B, C and D, may have succeeded.
    This group has 2 of 4, exactly half, with the top-ranked A.
  A's attempt at timetable 3, among A, B and C, may have succeeded.
    This group has 2 of 3, a majority.

> on D E
A, B, D and E may make changes.
  Timetable 0 was installed on A, B, C, D and E.
    This group has 4 of 5, a majority.
  A's attempt at timetable 3, among A, B and C, may have succeeded.
    This group has 2 of 3, a majority.
  A's attempt at timetable 1 failed, since E never recorded it.
    But A's attempt at timetable 3 built on it, so its change may still take effect.
  B's attempt at timetable 2 failed, since D never recorded it.
    But A's attempt at timetable 3 built on it, so its change may still take effect.

> on C
A, B, C, D and E may make changes.
  Timetable 0 was installed on A, B, C, D and E.
    This group has 5 of 5, a majority.
  A's attempt at timetable 1 failed, since E never recorded it.
  B's attempt at timetable 2 failed, since D never recorded it.
  A's attempt at timetable 3 failed, since C never recorded it.

> regroup A
A, B, C, D and E may make changes.
  Timetable 0 was installed on A, B, C, D and E.
    This group has 5 of 5, a majority.
  A's attempt at timetable 1 failed, since E never recorded it.
  B's attempt at timetable 2 failed, since D never recorded it.
  A's attempt at timetable 3 failed, since C never recorded it.
A, B, C, D and E recorded A's attempt at timetable 1 (try 2).
A, B, C, D and E committed timetable 1: no heating.


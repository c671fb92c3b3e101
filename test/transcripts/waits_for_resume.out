> panels A B C
A, B and C may make changes.
  Timetable 0 was installed on A, B and C.
    This group has 3 of 3, a majority.

> auto on
Automatic regrouping is on.

> change A 06:00 30 until attempt
A, B and C may make changes.
  Timetable 0 was installed on A, B and C.
    This group has 3 of 3, a majority.
A sent the attempt, which is paused on its way.

> join
A, B and C may make changes.
  Timetable 0 was installed on A, B and C.
    This group has 3 of 3, a majority.

> off C
A and B may make changes.
  Timetable 0 was installed on A, B and C.
    This group has 2 of 3, a majority.
The regroup waits for resume.

> resume
A and B recorded A's attempt at timetable 1.
C missed A's attempt at timetable 1.
A gave up on timetable 1, with no word from C.
A and B may make changes.
  Timetable 0 was installed on A, B and C.
    This group has 2 of 3, a majority.
  A's attempt at timetable 1, among A, B and C, may have succeeded.
    This group has 2 of 3, a majority.
A starts a regroup.
The regroup builds on A's attempt at timetable 1, so as not to undo it.
A and B recorded A's attempt at timetable 2.
A and B committed timetable 2: 06:00 30°C.

> on C
A, B and C may make changes.
  Timetable 2 was decided by A and B.
    This group has 2 of 2, a majority.
A starts a regroup.
A, B and C recorded A's attempt at timetable 3.
A, B and C committed timetable 3: 06:00 30°C.


> panels A B C
A, B and C may make changes.
  Timetable 0 was installed on A, B and C.
    This group has 3 of 3, a majority.

> change B 06:00 21 until commit
A, B and C may make changes.
  Timetable 0 was installed on A, B and C.
    This group has 3 of 3, a majority.
A, B and C recorded B's attempt at timetable 1.
B sent the commit, which is paused on its way.

> off C
A and B may make changes.
  Timetable 0 was installed on A, B and C.
    This group has 2 of 3, a majority.
  B's attempt at timetable 1, among A, B and C, may have succeeded.
    This group has 2 of 3, a majority.

> resume
A and B committed timetable 1: 06:00 21°C.
C missed the commit of timetable 1.
A and B may make changes.
  Timetable 1 was decided by A, B and C.
    This group has 2 of 3, a majority.

> on C
A, B and C may make changes.
  Timetable 1 was decided by A, B and C.
    This group has 3 of 3, a majority.

> status
A is on, with timetable 1: 06:00 21°C.
B is on, with timetable 1: 06:00 21°C.
C is on, with timetable 0: no heating.
  It remembers B's attempt at timetable 1.
A, B and C may make changes.
  Timetable 1 was decided by A, B and C.
    This group has 3 of 3, a majority.

> auto on
Automatic regrouping is on.
A starts a regroup.
A, B and C recorded A's attempt at timetable 2.
A, B and C committed timetable 2: 06:00 21°C.

> auto on
Automatic regrouping is on.

> resume
Nothing is paused.


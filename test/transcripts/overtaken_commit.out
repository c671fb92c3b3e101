> panels A B
A and B may make changes.
  Timetable 0 was installed on A and B.
    This group has 2 of 2, a majority.

> change A 6:00 21 until commit
A and B may make changes.
  Timetable 0 was installed on A and B.
    This group has 2 of 2, a majority.
A and B recorded A's attempt at timetable 1.
A sent the commit, which is paused on its way.

> change B 06:00 18.50
A and B may make changes.
  Timetable 0 was installed on A and B.
    This group has 2 of 2, a majority.
  A's attempt at timetable 1, among A and B, may have succeeded.
    This group has 2 of 2, a majority.
The change builds on A's attempt at timetable 1, so as not to undo it.
A and B recorded B's attempt at timetable 2.
A and B committed timetable 2: 06:00 18.5°C.

> resume
A and B ignored the commit of timetable 1, having a later one.
A and B may make changes.
  Timetable 2 was decided by A and B.
    This group has 2 of 2, a majority.

> status
A is on, with timetable 2: 06:00 18.5°C.
B is on, with timetable 2: 06:00 18.5°C.
A and B may make changes.
  Timetable 2 was decided by A and B.
    This group has 2 of 2, a majority.


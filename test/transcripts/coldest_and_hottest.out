> panels A B
A and B may make changes.
  Timetable 0 was installed on A and B.
    This group has 2 of 2, a majority.

> change A 06:00 40
A and B may make changes.
  Timetable 0 was installed on A and B.
    This group has 2 of 2, a majority.
A and B recorded A's attempt at timetable 1.
A and B committed timetable 1: 06:00 40°C.

> change A 22:00 0
A and B may make changes.
  Timetable 1 was decided by A and B.
    This group has 2 of 2, a majority.
A and B recorded A's attempt at timetable 2.
A and B committed timetable 2: 06:00 40°C, 22:00 0°C.


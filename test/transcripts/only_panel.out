> panels A
A may make changes.
  Timetable 0 was installed on A.
    This group has 1 of 1, a majority.

> prefer A
The ranking is A.
A new ranking counts only once a change or a regroup is committed.

> change A 06:00 21
A may make changes.
  Timetable 0 was installed on A.
    This group has 1 of 1, a majority.
A recorded A's attempt at timetable 1.
A committed timetable 1: 06:00 21°C.

> status
A is on, with timetable 1: 06:00 21°C.
A may make changes.
  Timetable 1 was decided by A.
    This group has 1 of 1, a majority.


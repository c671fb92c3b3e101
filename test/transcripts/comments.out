> panels A B
A and B may make changes.
  Timetable 0 was installed on A and B.
    This group has 2 of 2, a majority.

> status
A is on, with timetable 0: no heating.
B is on, with timetable 0: no heating.
A and B may make changes.
  Timetable 0 was installed on A and B.
    This group has 2 of 2, a majority.


> panels A B
A and B may make changes.
  Timetable 0 was installed on A and B.
    This group has 2 of 2, a majority.

> prefer B
The ranking is B and A.
A new ranking counts only once a change or a regroup is committed.

> off A
B may not make changes.
  Timetable 0 was installed on A and B.
    This group has 1 of 2, exactly half, but lacks the formerly top-ranked A.

> status
The ranking is B and A.
A is off, with timetable 0: no heating.
B is on, with timetable 0: no heating.
B may not make changes.
  Timetable 0 was installed on A and B.
    This group has 1 of 2, exactly half, but lacks the formerly top-ranked A.

> on A
A and B may make changes.
  Timetable 0 was installed on A and B.
    This group has 2 of 2, a majority.

> regroup A
A and B may make changes.
  Timetable 0 was installed on A and B.
    This group has 2 of 2, a majority.
A and B recorded A's attempt at timetable 1.
A and B committed timetable 1: no heating.

> off A
B may make changes.
  Timetable 1 was decided by A and B.
    This group has 1 of 2, exactly half, with the top-ranked B.
  A fixed majority would have needed 2 of all 2.

> on A
A and B may make changes.
  Timetable 1 was decided by A and B.
    This group has 2 of 2, a majority.

> auto on
Automatic regrouping is on.

> prefer A
The ranking is A and B.
A starts a regroup.
A and B recorded A's attempt at timetable 2.
A and B committed timetable 2: no heating.


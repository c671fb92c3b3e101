> panels A B C
A, B and C may make changes.
  Timetable 0 was installed on A, B and C.
    This group has 3 of 3, a majority.

> prefer B
The ranking is B, A and C.
A new ranking counts only once a change or a regroup is committed.

> prefer C
The ranking is C, B and A.
A new ranking counts only once a change or a regroup is committed.

> change A 06:00 21
A, B and C may make changes.
  Timetable 0 was installed on A, B and C.
    This group has 3 of 3, a majority.
A, B and C recorded A's attempt at timetable 1.
A, B and C committed timetable 1: 06:00 21°C.

> auto on
Automatic regrouping is on.

> off C
A and B may make changes.
  Timetable 1 was decided by A, B and C.
    This group has 2 of 3, a majority.
B starts a regroup.
A and B recorded B's attempt at timetable 2.
A and B committed timetable 2: 06:00 21°C.

> split A
A may not make changes.
  Timetable 2 was decided by A and B.
    This group has 1 of 2, exactly half, but lacks the top-ranked B.
B may make changes.
  Timetable 2 was decided by A and B.
    This group has 1 of 2, exactly half, with the top-ranked B.
  A fixed majority would have needed 2 of all 3.
B starts a regroup.
B recorded B's attempt at timetable 3.
B committed timetable 3: 06:00 21°C.

> change A 22:00 16
A may not make changes.
  Timetable 2 was decided by A and B.
    This group has 1 of 2, exactly half, but lacks the top-ranked B.
The change is refused.

> change B 22:00 17
B may make changes.
  Timetable 3 was decided by B.
    This group has 1 of 1, a majority.
  A fixed majority would have needed 2 of all 3.
B recorded B's attempt at timetable 4.
B committed timetable 4: 06:00 21°C, 22:00 17°C.


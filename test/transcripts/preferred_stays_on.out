> panels A B C
A, B and C may make changes.
  Timetable 0 was installed on A, B and C.
    This group has 3 of 3, a majority.

> prefer C
The ranking is C, A and B.
A new ranking counts only once a change or a regroup is committed.

> change A 06:00 21
A, B and C may make changes.
  Timetable 0 was installed on A, B and C.
    This group has 3 of 3, a majority.
A, B and C recorded A's attempt at timetable 1.
A, B and C committed timetable 1: 06:00 21°C.

> auto on
Automatic regrouping is on.

> off A
B and C may make changes.
  Timetable 1 was decided by A, B and C.
    This group has 2 of 3, a majority.
C starts a regroup.
B and C recorded C's attempt at timetable 2.
B and C committed timetable 2: 06:00 21°C.

> off B
C may make changes.
  Timetable 2 was decided by B and C.
    This group has 1 of 2, exactly half, with the top-ranked C.
  A fixed majority would have needed 2 of all 3.
C starts a regroup.
C recorded C's attempt at timetable 3.
C committed timetable 3: 06:00 21°C.

> change C 22:00 16
C may make changes.
  Timetable 3 was decided by C.
    This group has 1 of 1, a majority.
  A fixed majority would have needed 2 of all 3.
C recorded C's attempt at timetable 4.
C committed timetable 4: 06:00 21°C, 22:00 16°C.

> status
Automatic regrouping is on.
The ranking is C, A and B.
A is off, with timetable 1: 06:00 21°C.
B is off, with timetable 2: 06:00 21°C.
C is on, with timetable 4: 06:00 21°C, 22:00 16°C.
C may make changes.
  Timetable 4 was decided by C.
    This group has 1 of 1, a majority.
  A fixed majority would have needed 2 of all 3.


> panels A B C
A, B and C may make changes.
  Timetable 0 was installed on A, B and C.
    This group has 3 of 3, a majority.

> off C
A and B may make changes.
  Timetable 0 was installed on A, B and C.
    This group has 2 of 3, a majority.

> prefer C
The ranking is C, A and B.
A new ranking counts only once a change or a regroup is committed.

> change B 06:00 21
A and B may make changes.
  Timetable 0 was installed on A, B and C.
    This group has 2 of 3, a majority.
A and B recorded B's attempt at timetable 1.
A and B committed timetable 1: 06:00 21°C.

> split A
A may make changes.
  Timetable 1 was decided by A and B.
    This group has 1 of 2, exactly half, with the top-ranked A.
  A fixed majority would have needed 2 of all 3.
B may not make changes.
  Timetable 1 was decided by A and B.
    This group has 1 of 2, exactly half, but lacks the top-ranked A.

> join
A and B may make changes.
  Timetable 1 was decided by A and B.
    This group has 2 of 2, a majority.

> on C
A, B and C may make changes.
  Timetable 1 was decided by A and B.
    This group has 2 of 2, a majority.

> regroup A
A, B and C may make changes.
  Timetable 1 was decided by A and B.
    This group has 2 of 2, a majority.
A, B and C recorded A's attempt at timetable 2.
A, B and C committed timetable 2: 06:00 21°C.

> off B
A and C may make changes.
  Timetable 2 was decided by A, B and C.
    This group has 2 of 3, a majority.

> regroup A
A and C may make changes.
  Timetable 2 was decided by A, B and C.
    This group has 2 of 3, a majority.
A and C recorded A's attempt at timetable 3.
A and C committed timetable 3: 06:00 21°C.

> split A
A may not make changes.
  Timetable 3 was decided by A and C.
    This group has 1 of 2, exactly half, but lacks the top-ranked C.
C may make changes.
  Timetable 3 was decided by A and C.
    This group has 1 of 2, exactly half, with the top-ranked C.
  A fixed majority would have needed 2 of all 3.

> status
The ranking is C, A and B.
A is on, with timetable 3: 06:00 21°C.
B is off, with timetable 2: 06:00 21°C.
C is on, with timetable 3: 06:00 21°C.
A may not make changes.
  Timetable 3 was decided by A and C.
    This group has 1 of 2, exactly half, but lacks the top-ranked C.
C may make changes.
  Timetable 3 was decided by A and C.
    This group has 1 of 2, exactly half, with the top-ranked C.
  A fixed majority would have needed 2 of all 3.


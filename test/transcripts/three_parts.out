> panels A B C D
A, B, C and D may make changes.
  Timetable 0 was installed on A, B, C and D.
    This group has 4 of 4, a majority.

> prefer D
The ranking is D, A, B and C.
A new ranking counts only once a change or a regroup is committed.

> split A | B C
A may not make changes.
  Timetable 0 was installed on A, B, C and D.
    This group has 1 of 4, which is too few.
B and C may not make changes.
  Timetable 0 was installed on A, B, C and D.
    This group has 2 of 4, exactly half, but lacks the formerly top-ranked A.
D may not make changes.
  Timetable 0 was installed on A, B, C and D.
    This group has 1 of 4, which is too few.

> off D
A may not make changes.
  Timetable 0 was installed on A, B, C and D.
    This group has 1 of 4, which is too few.
B and C may not make changes.
  Timetable 0 was installed on A, B, C and D.
    This group has 2 of 4, exactly half, but lacks the formerly top-ranked A.

> split A B
A and B may make changes.
  Timetable 0 was installed on A, B, C and D.
    This group has 2 of 4, exactly half, with the formerly top-ranked A.
  A fixed majority would have needed 3 of all 4.
C may not make changes.
  Timetable 0 was installed on A, B, C and D.
    This group has 1 of 4, which is too few.

> on D
A and B may make changes.
  Timetable 0 was installed on A, B, C and D.
    This group has 2 of 4, exactly half, with the formerly top-ranked A.
  A fixed majority would have needed 3 of all 4.
C and D may not make changes.
  Timetable 0 was installed on A, B, C and D.
    This group has 2 of 4, exactly half, but lacks the formerly top-ranked A.

> change D 06:00 18
C and D may not make changes.
  Timetable 0 was installed on A, B, C and D.
    This group has 2 of 4, exactly half, but lacks the formerly top-ranked A.
The change is refused.

> change B 06:00 21
A and B may make changes.
  Timetable 0 was installed on A, B, C and D.
    This group has 2 of 4, exactly half, with the formerly top-ranked A.
  A fixed majority would have needed 3 of all 4.
A and B recorded B's attempt at timetable 1.
A and B committed timetable 1: 06:00 21°C.


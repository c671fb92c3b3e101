> panels A B C D
A, B, C and D may make changes.
  Timetable 0 was installed on A, B, C and D.
    This group has 4 of 4, a majority.

> prefer A
The ranking is A, B, C and D.
A new ranking counts only once a change or a regroup is committed.

> prefer C
The ranking is C, A, B and D.
A new ranking counts only once a change or a regroup is committed.

> prefer D
The ranking is D, C, A and B.
A new ranking counts only once a change or a regroup is committed.

> status
The ranking is D, C, A and B.
A is on, with timetable 0: no heating.
B is on, with timetable 0: no heating.
C is on, with timetable 0: no heating.
D is on, with timetable 0: no heating.
A, B, C and D may make changes.
  Timetable 0 was installed on A, B, C and D.
    This group has 4 of 4, a majority.

> prefer C
The ranking is C, D, A and B.
A new ranking counts only once a change or a regroup is committed.

> prefer B
The ranking is B, C, D and A.
A new ranking counts only once a change or a regroup is committed.

> prefer A
The ranking is A, B, C and D.
A new ranking counts only once a change or a regroup is committed.

> status
A is on, with timetable 0: no heating.
B is on, with timetable 0: no heating.
C is on, with timetable 0: no heating.
D is on, with timetable 0: no heating.
A, B, C and D may make changes.
  Timetable 0 was installed on A, B, C and D.
    This group has 4 of 4, a majority.


> panels Alder Birch Cedar Dogwood Elm
Alder, Birch, Cedar, Dogwood and Elm may make changes.
  Timetable 0 was installed on Alder, Birch, Cedar, Dogwood and Elm.
    This group has 5 of 5, a majority.

> off Elm
Alder, Birch, Cedar and Dogwood may make changes.
  Timetable 0 was installed on Alder, Birch, Cedar, Dogwood and Elm.
    This group has 4 of 5, a majority.

> change Alder 06:00 21
Alder, Birch, Cedar and Dogwood may make changes.
  Timetable 0 was installed on Alder, Birch, Cedar, Dogwood and Elm.
    This group has 4 of 5, a majority.
Alder, Birch, Cedar and Dogwood recorded Alder's attempt at timetable 1.
Alder, Birch, Cedar and Dogwood committed timetable 1: 06:00 21°C.

> off Dogwood
Alder, Birch and Cedar may make changes.
  Timetable 1 was decided by Alder, Birch, Cedar and Dogwood.
    This group has 3 of 4, a majority.

> change Birch 22:00 16
Alder, Birch and Cedar may make changes.
  Timetable 1 was decided by Alder, Birch, Cedar and Dogwood.
    This group has 3 of 4, a majority.
Alder, Birch and Cedar recorded Birch's attempt at timetable 2.
Alder, Birch and Cedar committed timetable 2: 06:00 21°C, 22:00 16°C.

> off Cedar
Alder and Birch may make changes.
  Timetable 2 was decided by Alder, Birch and Cedar.
    This group has 2 of 3, a majority.
  A fixed majority would have needed 3 of all 5.

> change Alder 06:00 20.5
Alder and Birch may make changes.
  Timetable 2 was decided by Alder, Birch and Cedar.
    This group has 2 of 3, a majority.
  A fixed majority would have needed 3 of all 5.
Alder and Birch recorded Alder's attempt at timetable 3.
Alder and Birch committed timetable 3: 06:00 20.5°C, 22:00 16°C.

> off Birch
Alder may make changes.
  Timetable 3 was decided by Alder and Birch.
    This group has 1 of 2, exactly half, with the top-ranked Alder.
  A fixed majority would have needed 3 of all 5.

> change Alder 22:00 12
Alder may make changes.
  Timetable 3 was decided by Alder and Birch.
    This group has 1 of 2, exactly half, with the top-ranked Alder.
  A fixed majority would have needed 3 of all 5.
Alder recorded Alder's attempt at timetable 4.
Alder committed timetable 4: 06:00 20.5°C, 22:00 12°C.

> split Alder
Alder may make changes.
  Timetable 4 was decided by Alder.
    This group has 1 of 1, a majority.
  A fixed majority would have needed 3 of all 5.

> on Birch Cedar Dogwood Elm
Alder may make changes.
  Timetable 4 was decided by Alder.
    This group has 1 of 1, a majority.
  A fixed majority would have needed 3 of all 5.
Birch, Cedar, Dogwood and Elm may not make changes.
  Timetable 3 was decided by Alder and Birch.
    This group has 1 of 2, exactly half, but lacks the top-ranked Alder.

> change Cedar 06:00 23
Birch, Cedar, Dogwood and Elm may not make changes.
  Timetable 3 was decided by Alder and Birch.
    This group has 1 of 2, exactly half, but lacks the top-ranked Alder.
The change is refused.

> join
Alder, Birch, Cedar, Dogwood and Elm may make changes.
  Timetable 4 was decided by Alder.
    This group has 1 of 1, a majority.

> change Cedar 06:00 23
Alder, Birch, Cedar, Dogwood and Elm may make changes.
  Timetable 4 was decided by Alder.
    This group has 1 of 1, a majority.
Alder, Birch, Cedar, Dogwood and Elm recorded Cedar's attempt at timetable 5.
Alder, Birch, Cedar, Dogwood and Elm committed timetable 5: 06:00 23°C, 22:00 12°C.

> status
Alder is on, with timetable 5: 06:00 23°C, 22:00 12°C.
Birch is on, with timetable 5: 06:00 23°C, 22:00 12°C.
Cedar is on, with timetable 5: 06:00 23°C, 22:00 12°C.
Dogwood is on, with timetable 5: 06:00 23°C, 22:00 12°C.
Elm is on, with timetable 5: 06:00 23°C, 22:00 12°C.
Alder, Birch, Cedar, Dogwood and Elm may make changes.
  Timetable 5 was decided by Alder, Birch, Cedar, Dogwood and Elm.
    This group has 5 of 5, a majority.


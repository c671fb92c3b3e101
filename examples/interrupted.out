> panels Alder Birch Cedar Dogwood Elm
Alder, Birch, Cedar, Dogwood and Elm may make changes.
  Timetable 0 was installed on Alder, Birch, Cedar, Dogwood and Elm.
    This group has 5 of 5, a majority.

> split Dogwood Elm
Alder, Birch and Cedar may make changes.
  Timetable 0 was installed on Alder, Birch, Cedar, Dogwood and Elm.
    This group has 3 of 5, a majority.
Dogwood and Elm may not make changes.
  Timetable 0 was installed on Alder, Birch, Cedar, Dogwood and Elm.
    This group has 2 of 5, which is too few.

> change Alder 06:00 21 until commit
Alder, Birch and Cedar may make changes.
  Timetable 0 was installed on Alder, Birch, Cedar, Dogwood and Elm.
    This group has 3 of 5, a majority.
Alder, Birch and Cedar recorded Alder's attempt at timetable 1.
Alder sent the commit, which is paused on its way.

> split Alder | Birch
Alder may not make changes.
  Timetable 0 was installed on Alder, Birch, Cedar, Dogwood and Elm.
    This group has 1 of 5, which is too few.
  Alder's attempt at timetable 1, among Alder, Birch and Cedar, may have succeeded.
    This group has 1 of 3, which is too few.
Birch may not make changes.
  Timetable 0 was installed on Alder, Birch, Cedar, Dogwood and Elm.
    This group has 1 of 5, which is too few.
  Alder's attempt at timetable 1, among Alder, Birch and Cedar, may have succeeded.
    This group has 1 of 3, which is too few.
Cedar, Dogwood and Elm may not make changes.
  Timetable 0 was installed on Alder, Birch, Cedar, Dogwood and Elm.
    This group has 3 of 5, a majority.
  Alder's attempt at timetable 1, among Alder, Birch and Cedar, may have succeeded.
    This group has 1 of 3, which is too few.

> resume
Alder committed timetable 1: 06:00 21°C.
Birch and Cedar missed the commit of timetable 1.
Alder may not make changes.
  Timetable 1 was decided by Alder, Birch and Cedar.
    This group has 1 of 3, which is too few.
Birch may not make changes.
  Timetable 0 was installed on Alder, Birch, Cedar, Dogwood and Elm.
    This group has 1 of 5, which is too few.
  Alder's attempt at timetable 1, among Alder, Birch and Cedar, may have succeeded.
    This group has 1 of 3, which is too few.
Cedar, Dogwood and Elm may not make changes.
  Timetable 0 was installed on Alder, Birch, Cedar, Dogwood and Elm.
    This group has 3 of 5, a majority.
  Alder's attempt at timetable 1, among Alder, Birch and Cedar, may have succeeded.
    This group has 1 of 3, which is too few.

> change Elm 06:00 15
Cedar, Dogwood and Elm may not make changes.
  Timetable 0 was installed on Alder, Birch, Cedar, Dogwood and Elm.
    This group has 3 of 5, a majority.
  Alder's attempt at timetable 1, among Alder, Birch and Cedar, may have succeeded.
    This group has 1 of 3, which is too few.
The change is refused.

> status
Alder is on, with timetable 1: 06:00 21°C.
Birch is on, with timetable 0: no heating.
  It remembers Alder's attempt at timetable 1.
Cedar is on, with timetable 0: no heating.
  It remembers Alder's attempt at timetable 1.
Dogwood is on, with timetable 0: no heating.
Elm is on, with timetable 0: no heating.
Alder may not make changes.
  Timetable 1 was decided by Alder, Birch and Cedar.
    This group has 1 of 3, which is too few.
Birch may not make changes.
  Timetable 0 was installed on Alder, Birch, Cedar, Dogwood and Elm.
    This group has 1 of 5, which is too few.
  Alder's attempt at timetable 1, among Alder, Birch and Cedar, may have succeeded.
    This group has 1 of 3, which is too few.
Cedar, Dogwood and Elm may not make changes.
  Timetable 0 was installed on Alder, Birch, Cedar, Dogwood and Elm.
    This group has 3 of 5, a majority.
  Alder's attempt at timetable 1, among Alder, Birch and Cedar, may have succeeded.
    This group has 1 of 3, which is too few.

> split Alder
Alder may not make changes.
  Timetable 1 was decided by Alder, Birch and Cedar.
    This group has 1 of 3, which is too few.
Birch, Cedar, Dogwood and Elm may make changes.
  Timetable 0 was installed on Alder, Birch, Cedar, Dogwood and Elm.
    This group has 4 of 5, a majority.
  Alder's attempt at timetable 1, among Alder, Birch and Cedar, may have succeeded.
    This group has 2 of 3, a majority.

> change Elm 22:00 16
Birch, Cedar, Dogwood and Elm may make changes.
  Timetable 0 was installed on Alder, Birch, Cedar, Dogwood and Elm.
    This group has 4 of 5, a majority.
  Alder's attempt at timetable 1, among Alder, Birch and Cedar, may have succeeded.
    This group has 2 of 3, a majority.
The change builds on Alder's attempt at timetable 1, so as not to undo it.
Birch, Cedar, Dogwood and Elm recorded Elm's attempt at timetable 2.
Birch, Cedar, Dogwood and Elm committed timetable 2: 06:00 21°C, 22:00 16°C.


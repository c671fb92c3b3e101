> panels Café Café Elm
Café, Café and Elm may make changes.
  Timetable 0 was installed on Café, Café and Elm.
    This group has 3 of 3, a majority.

> off Café
Café and Elm may make changes.
  Timetable 0 was installed on Café, Café and Elm.
    This group has 2 of 3, a majority.

> change Elm 23:59 16.5
Café and Elm may make changes.
  Timetable 0 was installed on Café, Café and Elm.
    This group has 2 of 3, a majority.
Café and Elm recorded Elm's attempt at timetable 1.
Café and Elm committed timetable 1: 23:59 16.5°C.

> status
Café is on, with timetable 1: 23:59 16.5°C.
Café is off, with timetable 0: no heating.
Elm is on, with timetable 1: 23:59 16.5°C.
Café and Elm may make changes.
  Timetable 1 was decided by Café and Elm.
    This group has 2 of 2, a majority.


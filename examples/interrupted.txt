# Why panels remember attempts. Three of the five agree on a change, but only Alder hears so.
panels Alder Birch Cedar Dogwood Elm
split Dogwood Elm
change Alder 06:00 21 until commit
split Alder | Birch
resume

# Cedar, Dogwood and Elm are a majority of the last group that they know of. If Cedar forgot the
# attempt they would commit a second timetable 1.
change Elm 06:00 15
status

# With Birch they have a majority of the attempt too, and keep its change.
split Alder
change Elm 22:00 16

# The superintendent shuts off the buildings one at a time, and changes the heating as they go.
panels Alder Birch Cedar Dogwood Elm
off Elm
change Alder 06:00 21
off Dogwood
change Birch 22:00 16
off Cedar
change Alder 06:00 20.5
off Birch
change Alder 22:00 12

# Four of the five come back, but Alder has been deciding alone.
split Alder
on Birch Cedar Dogwood Elm
change Cedar 06:00 23

# Once the link is repaired, the next change brings everyone up to date.
join
change Cedar 06:00 23
status

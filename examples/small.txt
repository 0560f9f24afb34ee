school
  break 30m after 2h

instructor Ann
  manual Mon-Tue 09:00-14:00

learner Bea
  cap 2h
learner Carl
  cap 2h
learner Dee
  cap 1h

lesson Bea
  length 2h
  car manual
  times Mon 09:00-11:00
  pickup Elm Road
  dropoff College

lesson Carl
  length 1h30m
  car manual
  times Mon 11:00-13:00
  pickup College, Library
  dropoff Station

lesson Dee
  length 30m
  car automatic
  times Mon-Tue 13:00-14:00
  pickup Station
  dropoff Station

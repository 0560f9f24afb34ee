# A small school's week. README.md describes the format.

school
  break 30m after 3h
  travel 20m

instructor Ann Price
  manual Mon 09:00-15:00
  automatic Tue 09:00-12:00

instructor Raj Patel
  automatic Mon 13:00-17:00
  break 15m after 2h

learner Bea
  cap 3h
learner Carl
  cap 2h
learner Dina
  cap 4h
learner Ed
  cap 2h
learner Fay
  cap 3h

lesson Carl
  length 1h
  car manual
  times Mon 09:00-15:00
  pickup Station
  dropoff Station, Library

lesson Bea
  length 2h
  car manual
  times Mon 09:00-11:00
  pickup Elm Road
  dropoff College

lesson Ed
  length 1h
  car manual
  times Mon 10:00-13:00
  pickup College, Library
  dropoff Station

lesson Carl
  length 1h30m
  car manual
  times Mon 12:00-15:00
  pickup Station
  dropoff Station

lesson Ed
  length 1h
  car manual
  times Mon 13:00-16:00
  pickup Station
  dropoff Mill Lane

lesson Dina
  length 2h
  car automatic
  times Mon-Tue 09:00-16:00
  pickup Library
  dropoff Library, College

lesson Fay
  length 1h30m
  car automatic
  times Mon 15:00-18:00
  pickup College
  dropoff Oak Close

lesson Dina
  length 2h
  car automatic
  times Tue 09:00-12:00
  pickup College
  dropoff Library

lesson Fay
  length 1h
  car automatic
  times Tue 11:00-12:00
  pickup Oak Close
  dropoff College

lesson Bea
  length 1h
  car manual
  times Wed 09:00-12:00, Sat 09:00-12:00
  pickup Elm Road
  dropoff Elm Road

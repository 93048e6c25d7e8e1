# A year of a small network, with one mistake of each kind.
period 2027-01-01 to 2027-12-31

region NSW
  offset +11:00
  change 2027-04-04 03:00 to +10:00
  change 2027-10-03 02:00 to +11:00
region SA
  offset +10:30
  change 2027-04-04 03:00 to +09:30
  change 2027-10-03 02:00 to +10:30
region QLD
  offset +10:00
region WA
  offset +08:00

# These fill whatever a show with a priority leaves free.
show overnight
  daily
  at 00:00 for 6h  # the night that the clocks go back has seven, and the one they go forward five
  in NSW, QLD, WA
closedown transmitter-rest
  daily
  at 00:00 to 06:00
  in SA
show magazine
  daily
  at 06:00 to 24:00

show news
  weekly on mon-fri
  at 19:00 for 30m
  priority 2

show question-time
  every 2 weeks on mon
  from 2027-02-01
  except 2027-06-28 to 2027-07-11
  at 20:30 for 1h
  live from NSW  # 17:30 in Perth in summer, but 18:30 in winter
  priority 2

show budget-night
  once on 2027-05-11
  at 19:30 for 2h
  live from NSW
  priority 3

show night-sky
  monthly on first sun
  at 02:30 for 15m
  in SA
  priority 1

show forum
  monthly on first wed
  from 2027-02-01
  at 21:00 for 1h
  priority 1
show forum-encore
  repeat of forum
  monthly on first sat  # which isn't always after the first Wednesday
  from 2027-02-01
  at 14:00 for 1h
  in SA
  priority 1

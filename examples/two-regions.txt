period 2027-01-01 to 2027-12-31

region NSW
  offset +11:00
  change 2027-04-04 03:00 to +10:00
  change 2027-10-03 02:00 to +11:00
region WA
  offset +08:00

show music
  daily
  at 00:00 to 24:00
show news
  daily
  at 19:00 for 30m
  priority 1
show quiz
  weekly on mon
  at 20:30 for 1h
  live from NSW
  priority 1

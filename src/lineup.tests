fn every_100(from: Int, until: Int, length: Int) -> Series {
  Series { from, until, start: from, step: 100, length }
}

test "the first overlap needn't be in the series that begins first" {
  mine = Lineup([every_100(250, 400, 20), every_100(0, 1000, 10)])
  theirs = Lineup([every_100(905, 910, 5), every_100(10, 1000, 40), every_100(369, 370, 1)])
  expect mine.first_overlap(theirs) == 369
  expect theirs.first_overlap(mine) == 369
  expect mine.first_overlap(Lineup([])) is none
}

test "a lineup overlaps itself only where two of its series do" {
  expect Lineup([every_100(0, 1000, 50), every_100(50, 1000, 50)]).first_inner_overlap() is none
  expect Lineup([every_100(450, 1000, 51), every_100(0, 1000, 50)]).first_inner_overlap() == 500
}

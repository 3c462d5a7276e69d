fn block(arrivals: (Int, Int), departures: (Int, Int), days: (Int, Int)) -> Block {
  Block {
    arrivals: Span { first: arrivals.0, last: arrivals.1 },
    departures: Span { first: departures.0, last: departures.1 },
    days: Span { first: days.0, last: days.1 },
  }
}

test "a gap of one point is found between six covers" {
  all = (1, 9999)
  var covers = List<Block>()
  for side in [(1, 499), (501, 9999)] {
    covers.extend([block(side, all, all), block(all, side, all), block(all, all, side)])
  }

  middle = block((500, 500), (500, 500), (500, 500))
  expect block(all, all, all).find_gap(covers) == middle
  covers.push(middle)
  expect block(all, all, all).find_gap(covers) is none
}

test "many thin covers don't multiply" {
  all = (1, 9999)
  var covers = List<Block>()
  for n in 1..=500 {
    covers.extend([block((n, n), all, all), block(all, (n, n), all)])
  }

  covers.extend([block(all, all, (1, 5000)), block(all, all, (5001, 9999))])
  expect block(all, all, all).find_gap(covers) is none
}

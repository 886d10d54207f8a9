expect Stop.all.size == stop_count

test "a bay covers its two ends, and nothing beyond them" {
  stop = each(Stop.all)
  expect bay_at(stop.bay_start()) == stop and bay_at(stop.bay_end()) == stop
  expect bay_at(spot_at(stop.bay_start() - 1)) is none and bay_at(stop.bay_end() + 1) is none
}

test "a bay is left in the step past its last spot, and not on the way in or through" {
  stop = each(Stop.all)
  (start, end) = (stop.bay_start(), stop.bay_end())
  expect bay_left(end, end + 1) == stop
  expect bay_left(spot_at(start - 1), start) is none and bay_left(start, end) is none
  expect bay_left(end + 1, end + 2) is none and bay_left(end + 1, end) is none
}

test "a stop is still to come until its bay has been left" {
  expect coming_stop(Stop.serena.bay_end()) == :serena
  expect coming_stop(Stop.serena.bay_end() + 1) == :kencom
}

test "an overshoot is measured from a bay's last spot" {
  stop = each(Stop.all)
  expect overshoot(stop.bay_end()) is none and overshoot(stop.bay_end() + 1) == 1
  expect overshoot(spot_at(stop.bay_start() - 1)) == 126 * meter
}

test "distances go forward round the loop" {
  expect distance(5, 7) == 2 and distance(7, 7) == 0 and distance(7, 5) == loop_length - 2
}

test "a fare is 20 shillings, and 10 more for each stop" {
  expect fare(:kencom, :community) == 30
  expect fare(:serena, :prestige) == 60
}

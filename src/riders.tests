fn with_queue(stop: Stop, size: Int) -> Service {
  var service = Service.new()
  for number in 0..size { service.arrive("Rider {number}", stop, stop.after(2)) }
  service
}

test "riders board in the order they arrived, and only at their own stop" {
  var service = Service.new()
  service.arrive("Akinyi", :yaya, :serena)
  service.arrive("Barasa", :adams, :serena)
  service.arrive("Chebet", :yaya, :kencom)
  expect service.board(:player) is none

  service.pull_in(:player, :yaya)
  expect service.board(:player) == 0
  expect service.board(:player) == 2
  expect service.board(:player) is none
  expect service.load(:player) == 2 and service.queue_size(:adams) == 1
}

test "the first bus to stop takes everyone until it's full, and then the second does" {
  var service = with_queue(:yaya, 20)
  service.pull_in(:simba, :yaya)
  service.pull_in(:player, :yaya)
  for ticket in 0..14 {
    expect service.board(:player) is none
    expect service.board(:simba) == ticket
  }

  expect service.board(:simba) is none
  expect service.board(:player) == 14
}

test "a bus that's still standing keeps its turn" {
  var service = with_queue(:yaya, 1)
  for bus in [Bus.player, Bus.simba, Bus.player] { service.pull_in(bus, :yaya) }
  expect service.stopped.size == 2 and service.first_with_room(:yaya) == :player
}

test "a bus that pulls out and stops again has lost its turn" {
  var service = with_queue(:yaya, 2)
  service.pull_in(:player, :yaya)
  service.pull_in(:simba, :yaya)
  service.pull_out(:player)
  service.pull_in(:player, :yaya)
  expect service.board(:player) is none
  expect service.board(:simba) == 0
}

// The player's bus has just left Adams with one rider, who asked for Valley Rd.
fn with_one_aboard() -> Service {
  var service = with_queue(:adams, 1)
  service.pull_in(:player, :adams)
  expect service.board(:player) == 0
  service.pull_out(:player)
  service.carry_past(:player, :adams)
  service
}

test "a fare is earned at the requested stop, and only once" {
  var service = with_one_aboard()
  service.pull_in(:player, :yaya)
  expect service.let_off(:player) is none and service.takings(:player) == 0

  service.pull_out(:player)
  service.pull_in(:player, :valley_road)
  expect service.let_off(:player) == 0 and service.takings(:player) == 40
  expect service.let_off(:player) is none and service.takings(:player) == 40
  expect service.takings(:simba) == 0 and service.load(:player) == 0
}

test "a rider who is carried too far gets off at the next chance, and pays nothing at another stop" {
  var service = with_one_aboard()
  service.carry_past(:player, :valley_road)
  service.pull_in(:player, :serena)
  expect service.let_off(:player) == 0 and service.takings(:player) == 0
  expect service.riders[0].was_carried_past
}

test "a rider who is carried all the way round to their own stop still pays" {
  var service = with_one_aboard()
  service.carry_past(:player, :valley_road)
  service.pull_in(:player, :valley_road)
  expect service.let_off(:player) == 0 and service.takings(:player) == 40
}

test "another bus driving past a stop carries nobody too far" {
  var service = with_one_aboard()
  service.carry_past(:simba, :valley_road)
  expect not service.riders[0].was_carried_past
}

test "a full bus that frees a seat is first again" {
  var service = with_queue(:adams, 14)
  service.pull_in(:simba, :adams)
  while service.board(:simba) is not none {}
  service.pull_out(:simba)
  service.arrive("Njeri", :valley_road, :kencom)
  service.pull_in(:simba, :valley_road)
  service.pull_in(:player, :valley_road)
  expect service.first_with_room(:valley_road) == :player
  expect service.let_off(:simba) == 0
  expect service.first_with_room(:valley_road) == :simba
}

// What the stopped buses would be carrying, and who'd be left, if they stayed until nobody else got
// on or off.
pub fn played_out(take service: Service) -> Service {
  stopped = service.stopped.map(standing => standing.bus)
  for bus in stopped {
    while service.let_off(bus) is not none {}
  }

  for bus in stopped {
    while service.board(bus) is not none {}
  }

  service
}

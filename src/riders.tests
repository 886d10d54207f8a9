fn with_queue(stop: Stop, size: Int) -> Service {
  var service = Service.new()
  for number in 0..size { service.arrive("Rider {number}", stop, stop.after(2)) }
  service
}

test "riders board in the order they arrived, and only at their own stop" {
  var service = Service.new()
  service.arrive("Akinyi", :yaya, :serena)
  service.arrive("Barasa", :adams, :serena)
  service.arrive("Chebet", :yaya, :kencom)
  expect service.board(:player) is none

  service.pull_in(:player, :yaya)
  expect service.board(:player) == 0
  expect service.board(:player) == 2
  expect service.board(:player) is none
  expect service.load(:player) == 2 and service.queue_size(:adams) == 1
}

test "the first bus to stop takes everyone until it's full, and then the second does" {
  var service = with_queue(:yaya, 20)
  service.pull_in(:simba, :yaya)
  service.pull_in(:player, :yaya)
  for ticket in 0..14 {
    expect service.board(:player) is none
    expect service.board(:simba) == ticket
  }

  expect service.board(:simba) is none
  expect service.board(:player) == 14
}

test "a bus that pulls out and stops again has lost its turn" {
  var service = with_queue(:yaya, 2)
  service.pull_in(:player, :yaya)
  service.pull_in(:simba, :yaya)
  service.pull_out(:player)
  service.pull_in(:player, :yaya)
  expect service.board(:player) is none
  expect service.board(:simba) == 0
}

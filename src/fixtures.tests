// Shifts that are set up for a test. Each begins with the four buses empty, and nothing else on the
// road. Riders turn up as usual once it ticks.
import ./fleet { Bus }
import ./marshals { Marshals }
import ./riders { Service }
import ./road { Road, Vehicle }
import ./route { Spot, Stop, meter }
import ./shift { Shift, add_rider, edit_service, set_marshals, set_road, set_service, skip_to }

// The buses are at these spots, and in the outer lane if there's no room at the kerb. Those that
// are at a stop take their turns in the order of `Bus.all`. Nobody is waiting.
pub fn with_noses(noses: [Spot]) -> Shift {
  var road = Road.new(), service = Service.new()
  for at, bus in Bus.all {
    vehicle = Vehicle { kind: :matatu(bus), lane: :kerb, nose: noses[at] }
    expect road.add(vehicle) or road.add(Vehicle { ..vehicle, lane: :outer })
    if road.vehicles[at].lane == :kerb and route.bay_at(vehicle.nose) is some(stop) {
      service.pull_in(bus, stop)
    }
  }

  var shift = Shift.new(1)
  set_road(edit shift, road)
  set_service(edit shift, service)
  shift
}

// Moxie and Baraka are out of the way, on the far side of the loop.
pub fn with_player_and_simba(player: Spot, simba: Spot) -> Shift {
  with_noses([player, simba, Stop.adams.bay_start(), Stop.valley_road.bay_start()])
}

// The buses are where a shift starts them, so the player's is alone at Kencom.
pub fn empty_road() -> Shift { with_noses(Shift.new(1).spacing().noses) }

// The same, and this many are waiting at Kencom.
pub fn with_queue(size: Int, to: Stop = :adams, grudge: Bus? = none) -> Shift {
  var shift = empty_road()
  for _ in 0..size { add_rider(edit shift, "Juma", :kencom, to, grudge: grudge) }
  shift
}

// The same shift, had the player's bus been the last to stop in its bay, with this many waiting.
pub fn with_player_last(take shift: Shift, crowd: Int) -> Shift {
  stop = route.coming_stop(shift.vehicle(:player).nose)
  send_to_back(edit shift, :player, stop)
  for _ in 0..crowd { add_rider(edit shift, "Juma", stop, stop.after(4)) }
  shift
}

// The same shift, had the player's bus stopped before any of the others.
pub fn with_player_first(take shift: Shift) -> Shift {
  for standing in shift.service.stopped.filter(standing => standing.bus != :player) {
    send_to_back(edit shift, standing.bus, standing.stop)
  }

  shift
}

fn send_to_back(edit shift: Shift, bus: Bus, stop: Stop) {
  edit_service(edit shift, (edit service) => {
    service.pull_out(bus)
    service.pull_in(bus, stop)
  })
}

// The player's bus has stopped at Kencom behind Simba, and this many are waiting.
pub fn behind_simba(crowd: Int) -> Shift {
  with_player_last(with_player_and_simba(5 * meter, 20 * meter), crowd)
}

// The player's bus has halted this far past Kencom's bay. Simba is boarding three riders there, and
// `room` is the open road between them.
pub fn ahead_of_simba(overshoot: Int, room: Int) -> Shift {
  nose = Stop.kencom.bay_end() + overshoot
  var shift = with_player_and_simba(nose, nose - road.length(:matatu(:player)) - room)
  for _ in 0..3 { add_rider(edit shift, "Juma", :kencom, :adams) }
  shift
}

// In the first tick, each bus has earned these fares and this bonus. Neither is stored, so riders
// have to earn them. Each pays KSh 50 for three stops, and has a pass of their own that's worth
// KSh 20. Once the bonus is reached, the rest are given a grudge, so that the marshal pays no more.
pub fn with_money(amounts: [(Int, Int)]) -> Shift {
  var shift = empty_road(), marshals = Marshals.new()
  skip_to(edit shift, 1)
  var service = copy shift.service
  for at, bus in Bus.all {
    (fares, bonus) = amounts[at]
    home = route.coming_stop(shift.vehicle(bus).nose)
    for trip in 0..fares / 50 {
      grudge: Bus? = if trip < bonus / 20 { none } else { bus }
      service.arrive("Juma", home, home.after(3), grudge: grudge)
      _ = service.board(bus)
      marshals.judge(bus, service.riders, shift.spacing(), shift.ticks)
      for stop in [home.after(3), home] {
        service.pull_out(bus)
        service.pull_in(bus, stop)
        _ = service.let_off(bus)
      }
    }
  }

  set_service(edit shift, service)
  set_marshals(edit shift, marshals)
  shift
}

// The view of the road around the player's bus. Traffic goes to the right, and Kenya drives on the
// left, so the kerb is at the top.
import extra/tui { Frame }
import ./fleet { Bus }
import ./paint { black, bold, gray, green, ink, skin_on_light, tarmac, white, yellow }
import ./road { Lane, Vehicle }
import ./route { Spot, Stop, loop_length, meter }
import ./shift { Shift, shift_ticks }
import ./skyline
import ./sprites

const pavement: u8 = 180
const bay_hatching: u8 = 136
const stop_sign: u8 = 19
const sign_pole: u8 = 238
const anger: u8 = 160
const turn_signal: u8 = 208
const marshal_coat: u8 = 202
const clothes: List<u8> = [160, 21, 28, 90, 202, 25, 125]

const signal_blink_ticks = 5

// The player's nose stays in `column`.
data Camera { spot: Spot, column: Int, kerb_row: Int }

// People stand on the pavement, which is the two rows above the kerb. Signs are above their heads,
// and what they say is above the signs.
fn Camera.body_row(self) -> Int { @kerb_row - 1 }
fn Camera.head_row(self) -> Int { @kerb_row - 2 }
fn Camera.sign_row(self) -> Int { @kerb_row - 3 }
fn Camera.bubble_row(self) -> Int { @kerb_row - 4 }

// The nearer way round the loop to a spot, which is negative if that's behind.
fn Camera.offset(self, spot: Int) -> Int {
  (spot - @spot + loop_length / 2).floor_mod(loop_length) - loop_length / 2
}

// Everything that's standing still scrolls in the same frame.
fn Camera.column_of(self, spot: Int) -> Int {
  @column + (@offset(spot) + @spot % meter).floor_div(meter)
}

// A moving vehicle is placed from the player and not from the ground, or else one that's keeping
// pace would jitter.
fn Camera.tail_column(self, vehicle: Vehicle) -> Int {
  nose = if vehicle.speed == 0 {
    @column_of(vehicle.nose)
  } else {
    @column + @offset(vehicle.nose).floor_div(meter)
  }

  nose + 1 - road.length(vehicle.kind) / meter
}

// The braking mark is placed from the player too, and clear of the bumper. That can be a column
// out, so it's placed from the ground wherever it would be on the wrong side of a bay's end.
fn Camera.mark_column(self, spot: Spot) -> Int {
  meters = max(@offset(spot) / meter, 1)
  shown = route.spot_at(@spot + meters * meter)
  if route.bay_at(shown) == route.bay_at(spot) { @column + meters } else { @column_of(spot) }
}

fn Camera.top_of(self, lane: Lane) -> Int { @kerb_row + Int(lane) * sprites.height }

pub fn draw(edit frame: Frame, shift: Shift) {
  camera = Camera {
    spot: shift.vehicle(:player).nose,
    column: frame.columns * 3 / 8,
    kerb_row: frame.rows - 2 * sprites.height,
  }

  horizon = camera.head_row()
  skyline.draw(
    edit frame,
    horizon,
    shift.vehicle(:player).travelled,
    100 * shift.ticks / shift_ticks,
  )
  for stop in Stop.all {
    skyline.draw_roadside(edit frame, horizon, camera.column_of(stop.bay_end()), stop)
  }

  draw_road(edit frame, camera)
  for stop in Stop.all { draw_stop(edit frame, camera, shift, stop) }
  for vehicle in shift.road.vehicles {
    (left, top) = (camera.tail_column(vehicle), camera.top_of(vehicle.lane))
    sprites.draw(edit frame, vehicle.kind, left, top)
    if vehicle.kind is :matatu(bus) {
      is_door_open = shift.is_door_open(bus)
      sprites.draw_details(edit frame, bus, shift.service.load(bus), is_door_open, left, top)
      draw_doorway(edit frame, camera, shift, bus)
    }
  }

  draw_driving_aids(edit frame, camera, shift)
}

fn draw_road(edit frame: Frame, camera: Camera) {
  for row in camera.head_row()..frame.rows {
    paint.fill_row(edit frame, row, if row < camera.kerb_row { pavement } else { tarmac })
  }

  for column in 0..frame.columns {
    meters = camera.spot / meter + column - camera.column
    frame.put(
      column,
      camera.kerb_row,
      "▔",
      ink(if meters.floor_mod(8) < 4 { white } else { black }, tarmac),
    )
    if meters.floor_mod(10) < 4 {
      frame.put(column, camera.top_of(:outer), "━", ink(gray, tarmac))
    }
  }
}

fn draw_stop(edit frame: Frame, camera: Camera, shift: Shift, stop: Stop) {
  start = camera.column_of(stop.bay_start())
  width = route.bay_length / meter
  frame.put(start, camera.kerb_row, "▀".repeat(width), ink(yellow, tarmac))
  for row in 1..sprites.height {
    frame.put(
      start,
      camera.kerb_row + row,
      "▏{" /".repeat(width / 2 - 1)}▕",
      ink(bay_hatching, tarmac),
    )
  }

  pole = start + 3
  frame.put(pole, camera.sign_row(), " {stop.title.upper_ascii()} ", bold(white, stop_sign))
  for row in camera.head_row()..camera.kerb_row {
    frame.put(pole, row, "▌", ink(sign_pole, pavement))
  }

  draw_marshal(edit frame, camera, stop)

  // The queue runs back from the far end of the bay.
  var place = 0
  for ticket, rider in shift.service.riders {
    if not rider.is_waiting_at(stop) { continue }
    column = queue_column(camera, stop) - 2 * place
    draw_person(edit frame, camera, column, ticket)
    if rider.grudge == :player {
      frame.put(column, camera.sign_row(), "!", bold(white, anger))
    }

    place += 1
  }
}

// He stands at the far end of the bay, in an orange coat, and his sign is clear of the queue.
fn draw_marshal(edit frame: Frame, camera: Camera, stop: Stop) {
  column = camera.column_of(stop.bay_end())
  frame.put(column - 1, camera.sign_row(), " MARSHAL ", bold(black, marshal_coat))
  frame.put(column, camera.head_row(), "☻", ink(skin_on_light, pavement))
  frame.put(column, camera.body_row(), "█", ink(marshal_coat, pavement))
}

fn queue_column(camera: Camera, stop: Stop) -> Int { camera.column_of(stop.bay_end()) - 4 }

fn draw_person(edit frame: Frame, camera: Camera, column: Int, ticket: Size) {
  frame.put(column, camera.head_row(), "●", ink(skin_on_light, pavement))
  frame.put(column, camera.body_row(), "▲", ink(clothes[ticket % clothes.size], pavement))
}

// Shows a rider walking from the queue to the door, or what one at the door has to say.
fn draw_doorway(edit frame: Frame, camera: Camera, shift: Shift, bus: Bus) {
  doorway = shift.doorway(bus) else return
  rider = shift.service.riders[doorway.ticket]
  door = camera.tail_column(shift.vehicle(bus)) + sprites.door_column
  bubble_row = camera.bubble_row()
  match doorway.errand {
    :boarding => {
      walk = queue_column(camera, rider.from) + 2 - door
      column = door + walk * doorway.ticks_left / doorway.errand.ticks
      return draw_person(edit frame, camera, column, doorway.ticket)
    }
    :paying => frame.put(door - 2, bubble_row, " +{rider.fare()} ", bold(black, green))
    :scolding => frame.put(door - 5, bubble_row, " YOU AGAIN! ", bold(white, anger))
    :storming_off => frame.put(door - 2, bubble_row, " #@!% ", bold(white, anger))
  }

  draw_person(edit frame, camera, door, doorway.ticket)
}

// Marks where the bus would stop if it braked now, and the lane that it's waiting to move into.
fn draw_driving_aids(edit frame: Frame, camera: Camera, shift: Shift) {
  bus = shift.vehicle(:player)
  if bus.speed > 0 {
    end = route.spot_at(bus.nose + road.stopping_distance(bus.speed))
    is_in_bay = bus.lane == :kerb and route.bay_at(end) is not none
    style = if is_in_bay { bold(black, green) } else { ink(white, tarmac) }
    frame.put(camera.mark_column(end), camera.top_of(bus.lane) + 2, "◆", style)
  }

  if shift.wanted_lane != bus.lane and shift.ticks / signal_blink_ticks % 2 == 0 {
    arrow = if shift.wanted_lane == :kerb { "▲" } else { "▼" }
    frame.put(camera.column + 1, camera.top_of(bus.lane) + 1, arrow, bold(turn_signal, tarmac))
  }
}

// Plays a shift from start to end, and shows it to a test along the way. The seed chooses both the
// shift and the player's whims.
import ./bots { Key, Player, Style }
import ./model { Model }
import ./shift { Shift, shift_ticks }

// Plays on until this tick. After each of the player's turns, `tick` is told which keys they
// pressed, and has to give the shift its tick.
pub fn play_on(
  edit shift: Shift,
  take player: Player,
  until: Int = shift_ticks,
  tick: fn(edit Shift, [Key]),
) {
  while shift.ticks < until {
    keys = player.take_turn(edit shift)
    tick(edit shift, keys)
  }
}

// Returns the shift once it's over.
pub fn play(seed: Int, style: Style) -> Shift {
  watch(seed, style, _ => {})
}

// The same, and `check` sees it at the start, and after every `stride` ticks.
pub fn watch(seed: Int, style: Style, stride: Int = 1, check: fn(Shift)) -> Shift {
  var played = Shift.new(seed)
  check(played)
  play_on(edit played, Player.new(style, seed), (edit shift, _) => {
    shift.tick()
    if shift.ticks % stride == 0 { check(shift) }
  })

  played
}

// The same, but `check` sees it just before and just after each tick, with no key in between.
pub fn watch_each_tick(seed: Int, style: Style, check: fn(Shift, Shift)) -> Shift {
  var played = Shift.new(seed)
  play_on(edit played, Player.new(style, seed), (edit shift, _) => {
    before = copy shift
    shift.tick()
    check(before, shift)
  })

  played
}

// As `watch`, beside a model that has to agree with every tick. Returns the model.
pub fn watch_with_model(
  seed: Int,
  style: Style,
  stride: Int = 1,
  check: fn(Shift, Model),
) -> Model {
  var played = Shift.new(seed), model = Model.new(played)
  check(played, model)
  play_on(edit played, Player.new(style, seed), (edit shift, _) => {
    model.tick(edit shift)
    if shift.ticks % stride == 0 { check(shift, model) }
  })

  model
}

// Nobody is in a doorway for less than 8 ticks, so this stride misses nobody.
pub const doorway_stride = 7

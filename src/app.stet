// The state of the interface. There are no ports here.
import ./shift { Shift }

pub data App { day: Shift }

pub fn App.new(seed: Int) -> App { App { day: Shift.new(seed) } }

pub fn App.tick(edit self) {
  if not @day.is_over() { @day.tick() }
}

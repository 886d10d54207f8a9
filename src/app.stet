// The state of the interface. There are no ports here.
import ./shift { Shift }

pub type Phase = briefing | driving | paused | report

pub data App { seed: Int, shift: Shift, phase: Phase }

pub fn App.new(seed: Int, phase: Phase) -> App { App { seed, shift: Shift.new(seed), phase } }

pub fn App.tick(edit self) {
  @shift.tick()
  if @shift.is_over() { @phase = :report }
}

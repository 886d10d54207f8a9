// What the player is asking of the engine, and every way that it can change. A shift decides when
// each change happens.
import ./road { Speed, top_speed }

const slow_speed = 45

pub type Pace = back | halt | slow | fast

pub type PaceChange =
  // The player asks for these four. B counts only where the bus can back up.
  | speed_up
  | slow_down
  | brake
  | back_up
  // The nose of a backing bus has reached the bay.
  | backed_in
  // The door has opened while someone is ringing. Traffic can stop the bus in a bay at any pace,
  // and it would otherwise drive off while they're getting off.
  | opened_for_bell

pub table next_pace(pace: Pace, change: PaceChange) -> Pace {
  :back or :halt | :speed_up                      => :slow
  :slow or :fast | :speed_up                      => :fast
  :fast          | :slow_down                     => :slow
  _              | :slow_down or :brake           => :halt
  _              | :back_up                       => :back
  _              | :backed_in or :opened_for_bell => :halt
}

pub table forward_speed(pace: Pace) -> Speed {
  :back or :halt => 0
  :slow          => slow_speed
  :fast          => top_speed
}

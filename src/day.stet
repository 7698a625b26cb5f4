// The minutes of a day, each of which has one always-on frame.
import ./design { Time }
import ./scene { Scene }

pub const minutes_per_day = 24 * 60
pub type Minute = Int where 0 <= it < minutes_per_day

pub fn time_of(minute: Minute) -> Time { Time { hour: minute / 60, minute: minute % 60 } }
pub fn minute_of(time: Time) -> Minute { time.hour * 60 + time.minute }

// The frames repeat in a cycle of this many minutes. Without a 24-hour hand, it's just half a day.
pub fn cycle_length(scene: Scene) -> Int {
  if scene.has_hand(:hour24) { minutes_per_day } else { 12 * 60 }
}

// The minute of the day's first cycle that has the same frame.
pub fn in_first_cycle(scene: Scene, minute: Minute) -> Minute { minute % cycle_length(scene) }

// Times of day. Guns are fired on the minute, and boats are followed to the second.

pub const last_minute = 24 * 60 - 1

// A fleet is owed this much notice of its gun. The page's words call that a warning, as sailors do,
// but in the code a warning is always about a meeting.
const notice_minutes = 5

// Minutes since midnight.
pub type Minute = Int where 0 <= it <= last_minute

// Any minute of the day, or one up to 00:05, which is as far as five full minutes from now can
// reach.
pub type ExtendedMinute = Int where 0 <= it <= last_minute + 6

pub type Second = Int where 0 <= it < 60

// What a clock reads, to the second. Its face shows just the minute, and that's what the rules
// mean by `now`.
pub data Instant { minute: Minute, second: Second }

pub fn sharp(minute: Minute) -> Instant { Instant { minute, second: 0 } }

// Whether a gun at this minute would come less than five full minutes from now.
pub spec fn is_too_soon(gun: Int, instant: Instant) -> Bool {
  gun * 60 < instant.minute * 60 + instant.second + 300
}

// The soonest gun that a fleet can be given notice of now.
pub fn Instant.soonest_gun(self) -> ExtendedMinute {
  claim every gun: Int { is_too_soon(gun, self) == (gun < result) }

  @minute + notice_minutes + Int(@second > 0)
}

// An expected finish can fall after midnight, so this takes any count of minutes.
pub fn time_text(minute: Int) -> Text {
  "{(minute / 60 % 24).zero_pad(2)}:{(minute % 60).zero_pad(2)}"
}

pub fn length_text(minutes: Int) -> Text {
  if minutes < 60 { "{minutes} min" } else { "{minutes / 60} h {(minutes % 60).zero_pad(2)} min" }
}

expect time_text(13 * 60 + 5) == "13:05"
expect time_text(24 * 60 + 20) == "00:20"
expect length_text(59) == "59 min"
expect length_text(65) == "1 h 05 min"

// The club's fleets, and roughly how fast they sail.
import json { Json }
import ./wind { Wind }

// The speed of a fleet's leaders through the water, in tenths of a knot.
pub type Speed = Int where 1 <= it <= 200

pub table Fleet | label: Str  | light: Speed | medium: Speed | fresh: Speed {
  skiffs        | "Skiffs"    | 45           | 72            | 96
  fireballs     | "Fireballs" | 40           | 60            | 76
  lasers        | "Lasers"    | 36           | 48            | 58
  toppers       | "Toppers"   | 27           | 36            | 45
  optimists     | "Optimists" | 22           | 30            | 36
}

pub Fleet is Json

pub fn Fleet.speed(self, wind: Wind) -> Speed {
  match wind {
    :light => @light
    :medium => @medium
    :fresh => @fresh
  }
}

// A fleet strings out as it sails, since its last boats make nine tenths of the leaders' speed.
pub table Boats | tenths: Int {
  leaders       | 10
  tail          | 9
}

// What a request may say about a spot that's already agreed, and what becomes of that spot.
import json { Json }
import ./position { Latitude, Longitude, Position }

// A curb as a reply gives it. Unlike its number, this still means the curb after the map is edited.
pub data NamedSpot is Json { name: Text, lat: Latitude, lon: Longitude }

pub fn NamedSpot.position(self) -> Position { Position { lat: @lat, lon: @lon } }

pub type PatienceSeconds = Int where 0 <= it <= 3600, "must be 0 to 3600"

pub data Keep is Json {
  spot: NamedSpot,
  patience_seconds: PatienceSeconds = 120,  // how much sooner another curb may be
  passenger_there: Bool = false,
  driver_there: Bool = false,
  may_back_up: Bool = false,
}

// The reasons to give up an agreed spot. A reply has the first that applies.
pub type Why = unknown | steps | no_walk | no_drive | forbidden | sooner

pub type Verdict = not_asked | kept | replaced(Why)

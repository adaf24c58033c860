// Places on the globe, as maps, requests and replies give them.
import json { Json }

pub type Latitude = F64 where -90.0 <= it <= 90.0, "must be -90 to 90"
pub type Longitude = F64 where -180.0 <= it <= 180.0, "must be -180 to 180"

// The direction of travel, in degrees clockwise from north.
pub type Heading = F64 where 0.0 <= it <= 360.0, "must be 0 to 360"

pub data Position is Json { lat: Latitude, lon: Longitude }

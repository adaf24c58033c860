// Why a driver who's at a curb already takes no time to get there.
part of driving

pub proof fn time_is_never_negative(streets: Streets, driver: Place, stop: Place, ms: Int) {
  require is_quickest_drive(streets, driver, stop, ms)
  require if streets.share_a_lane_spec(driver, stop) {
    streets.lanes.edges[driver.edge].ms == streets.lanes.edges[stop.edge].ms
  }

  claim ms >= 0
}

// A driver who's at one of a curb's stops has no quicker way there than staying put.
pub proof fn staying_is_quickest(streets: Streets, stops: [Stop], here: Stop, ms: Int) {
  require stops.has(here), here.place.edge < streets.lanes.edges.size
  claim stop_to_back_up_to(streets, here.place, stops) is none
  claim if is_quickest_to_any(streets, here.place, stops, ms) { ms <= 0 }
}

// Decides among the candidates: the agreed spot if it's still good enough, or else the soonest.
import ./candidates { Candidate, Nearby, are_all_nearby, are_enough, is_open, soonest }
import ./city { City }
import ./keep { Keep, Verdict, Why }
import ./origins { Origins }
import ./pickup { Query }
import ./promises {
  are_placed_as_asked, candidate_needs_both, curb_has_one_timing, explains, has_no_usable_curb,
  is_candidate, is_first_reason, is_permitted, is_right_choice, is_soon_enough, is_soonest,
}

// Returns the agreed spot with its new times, or fails with the first reason to give it up. `best`
// is the soonest of the candidates.
fn try_to_keep(
  city: City,
  query: Query,
  origins: Origins,
  keep: Keep,
  nearby: [Nearby],
  candidates: [Candidate],
  best: Candidate?,
) -> Candidate fails Why {
  proved require are_placed_as_asked(city, query, origins)
  proved require query.keep is some(asked) and asked.patience_seconds == keep.patience_seconds
  proved require are_all_nearby(city, query, origins, nearby)
    and are_enough(city, query, origins, candidates)
  proved require if best is some(choice) {
    candidates.has(choice)
      and is_permitted(city, choice)
      and is_soonest(city, query, origins, choice)
  } else {
    has_no_usable_curb(city, query, origins)
  }

  claim if succeeds {
    origins.agreed == result.spot
      and candidates.has(result)
      and is_permitted(city, result)
      and is_soon_enough(city, query, origins, result)
  }

  claim if fails why { is_first_reason(city, query, origins, why) }
  claim if fails { best is none or origins.agreed != best?.spot }

  number = origins.agreed else fail :unknown
  proof candidate_needs_both(city, query, origins, number)
  if query.avoid_steps and city.spots[number].has_steps_to_car { fail :steps }
  if not nearby.any(near => near.spot == number) { fail :no_walk }
  own = candidates.first_where(each => each.spot == number) else fail :no_drive
  proof if best is some(other) and other.spot == number {
    curb_has_one_timing(city, query, origins, own, other)
  }

  if not is_open(city, own) { fail :forbidden }

  patience = Duration.from_seconds(keep.patience_seconds)
  if best is some(other) and own.meet_at() - other.meet_at() > patience { fail :sooner }
  own
}

// There's no choice if no candidate is permitted.
pub fn decide(
  city: City,
  query: Query,
  origins: Origins,
  nearby: [Nearby],
  candidates: [Candidate],
) -> (Candidate?, Verdict) {
  proved require are_all_nearby(city, query, origins, nearby)
    and are_enough(city, query, origins, candidates)
  proved require are_placed_as_asked(city, query, origins)
  claim if result.0 is some(choice) {
    candidates.has(choice)
      and is_candidate(city, query, origins, choice)
      and is_permitted(city, choice)
      and is_right_choice(city, query, origins, choice, result.1)
  } else {
    has_no_usable_curb(city, query, origins) and explains(city, query, origins, result.1)
  }

  prove every other: Candidate {
    every each in candidates {
      if is_candidate(city, query, origins, other) and each.spot == other.spot {
        each.passenger_at == other.passenger_at and each.driver_at == other.driver_at
      }
    }
  } by {
    curb_has_one_timing(city, query, origins, each, other)
  }

  best = soonest(city, candidates)
  keep = query.keep else return (best, :not_asked)
  kept = try_to_keep(city, query, origins, keep, nearby, candidates, best) catch why {
    return (best, :replaced(why))
  }

  (kept, :kept)
}

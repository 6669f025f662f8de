// Dawn and nightfall: by the sun's angle, or else by the committee's fallback rule.
import json { Json }
import ./sun { Second, Side, seconds_per_day }

// How many degrees the sun's center is below the horizon.
pub type Depression = F64 where 0.0 <= it < 90.0, "must be at least 0 and less than 90 degrees"

pub type Minutes = Int where 1 <= it <= 1440

// `horizon_angle` is the sun's depression at sunrise and sunset.
pub data Sky { place: sun.Place, horizon_angle: Depression }

// One end of the night. With no fallback, a night when the sun misses the angle is refused.
pub data Twilight { angle: Depression, fallback: Fallback? }
pub data Fallback { applies: Applies, use: Rule }

pub type Applies =
  | when_twilight_never_ends
  | as_a_limit  // Also whenever the true twilight is longer than the rule's.

// How long twilight is taken to last. A night runs from sunset to sunrise.
pub type Rule =
  | night_fraction(NightFraction)
  | angle_fraction  // A sixtieth of the night for each degree of the angle.
  | fixed_minutes(FixedMinutes)
  | last_true_night  // Until the time of day when it last really ended, ignoring clock changes.
  | reference_latitude(ReferenceLatitude)  // The share of the night that it takes up there.

pub type Parts = Int where it >= 2
pub data NightFraction { parts: Parts }
pub data FixedMinutes { minutes: Minutes }
pub data ReferenceLatitude { latitude: sun.Latitude }

pub Rule is Json { tag = :member("rule") }

pub data Event { at: Second, is_fallback: Bool = false }

pub table Problem     | message: Str {
  no_horizon_crossing | "the sun doesn't both rise and set, and no rule covers such days"
  no_fallback         | "twilight never ends, and the file gives no fallback for it"
  no_true_night       | "the fallback needs a night when twilight ended, and the past year has none"
  no_reference_night  | "the fallback's reference latitude has no night when twilight ends either"
}

// Sunrise or sunset.
pub fn Sky.horizon_time(self, noon: Second, side: Side) -> Second {
  @place.crossing(noon, side, -@horizon_angle) else fail Problem.no_horizon_crossing
}

// The night on one side of a noon.
fn Sky.night_length(self, noon: Second, side: Side) -> Int {
  neighbor = @place.noon(noon + side.direction * seconds_per_day)
  far_side: Side = if side == :morning { :evening } else { :morning }
  (@horizon_time(neighbor, far_side) - @horizon_time(noon, side)).abs()
}

// Dawn or nightfall.
pub fn Twilight.event(self, sky: Sky, noon: Second, side: Side) -> Event {
  // A time that isn't marked is the sun's own, and only the committee can bring in another.
  claim if succeeds and not result.is_fallback {
    sky.place.crossing(noon, side, -@angle) == result.at
  }

  claim if succeeds and result.is_fallback {
    @fallback is some(chosen) and result.at == chosen.use.time(sky, noon, side, @angle)
  }

  claim if succeeds and result.is_fallback and sky.place.crossing(noon, side, -@angle) is not none {
    @fallback is some(chosen) and chosen.applies == :as_a_limit
  }

  // A limit never lengthens a twilight that ends, and leaves none that's longer than its rule's.
  claim if succeeds and sky.place.crossing(noon, side, -@angle) is some(own) {
    if side == :morning { result.at >= own } else { result.at <= own }
  }

  claim if succeeds and @fallback is some(chosen) and chosen.applies == :as_a_limit {
    limit = chosen.use.time(sky, noon, side, @angle)
    if side == :morning { result.at >= limit } else { result.at <= limit }
  }

  by_angle = sky.place.crossing(noon, side, -@angle)
  fallback = @fallback else return Event { at: by_angle else fail Problem.no_fallback }
  if by_angle is some(at) and fallback.applies == :when_twilight_never_ends { return Event { at } }

  by_rule = fallback.use.time(sky, noon, side, @angle)
  if by_angle is some(at) and (at - by_rule) * side.direction <= 0 { return Event { at } }
  Event { at: by_rule, is_fallback: true }
}

fn Rule.time(self, sky: Sky, noon: Second, side: Side, angle: Depression) -> Second {
  length = match self {
    :night_fraction(fraction) => sky.night_length(noon, side) / fraction.parts
    :angle_fraction => share_of(sky.night_length(noon, side), angle / 60.0)
    :fixed_minutes(fixed) => fixed.minutes * 60
    :last_true_night => return last_true_time(sky.place, noon, side, angle)
    :reference_latitude(reference) => {
      there = Sky { ..sky, place: sun.Place { ..sky.place, latitude: reference.latitude } }
      share = twilight_share(there, noon, side, angle) catch _ { fail Problem.no_reference_night }
      share_of(sky.night_length(noon, side), share)
    }
  }

  sky.horizon_time(noon, side) + side.direction * length
}

fn share_of(seconds: Int, share: F64) -> Int {
  (F64(seconds) * share).round().to_int() else panic("a share of a night is finite")
}

fn twilight_share(sky: Sky, noon: Second, side: Side, angle: Depression) -> F64 {
  end = sky.place.crossing(noon, side, -angle) else fail Problem.no_true_night
  F64((end - sky.horizon_time(noon, side)).abs()) / F64(sky.night_length(noon, side))
}

fn last_true_time(place: sun.Place, noon: Second, side: Side, angle: Depression) -> Second {
  for days_ago in 0..=366 {
    gap = days_ago * seconds_per_day
    if place.crossing(place.noon(noon - gap), side, -angle) is some(then) { return then + gap }
  }

  fail Problem.no_true_night
}

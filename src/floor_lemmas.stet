// Why the short steps of `run_for` add up to one long run.
part of floor

// A parcel stays where it's been carried to, whatever else lands there.
proof fn stays_carried(first: Floor, second: Floor, at: Size, parcel: Parcel, elapsed: Duration) {
  require first.has_carried(at, parcel, elapsed), second.units.size == first.units.size
  require every i in 0..=at { second.units[i].keeps_all_of(first.units[i]) }
  require every lot: Lot { second.waste.grams_of(lot) >= first.waste.grams_of(lot) }
  decreases at

  claim second.has_carried(at, parcel, elapsed)

  if first.units[at] is :belt(belt, :unit(next))
      and belt.is_running
      and elapsed >= parcel.time_left
      and first.units[next] is :belt(next_belt, _) {
    spec rest = elapsed - parcel.time_left
    prove every layer: Layer {
      dropped = Parcel { layer, time_left: next_belt.travel_time }
      if first.has_carried(next, dropped, rest) { second.has_carried(next, dropped, rest) }
    } by {
      stays_carried(first, second, next, Parcel { layer, time_left: next_belt.travel_time }, rest)
    }
  }
}

// A parcel that's carried for one time and then for another has been carried for their sum.
proof fn is_carried_on(
  first: Floor,
  second: Floor,
  at: Size,
  parcel: Parcel,
  elapsed: Duration,
  step: Duration,
) {
  require first.has_carried(at, parcel, elapsed), second.has_run_for(step, first)
  require elapsed >= 0s,
    step >= 0s,
    parcel.time_left > 0s,
    (elapsed + step).micros() == elapsed.micros() + step.micros()
  decreases at

  claim second.has_carried(at, parcel, elapsed + step)

  if first.units[at] is :belt(belt, :unit(next))
      and belt.is_running
      and elapsed >= parcel.time_left
      and first.units[next] is :belt(next_belt, _) {
    spec rest = elapsed - parcel.time_left
    prove every layer: Layer {
      dropped = Parcel { layer, time_left: next_belt.travel_time }
      if first.has_carried(next, dropped, rest) { second.has_carried(next, dropped, rest + step) }
    } by {
      is_carried_on(
        first,
        second,
        next,
        Parcel { layer, time_left: next_belt.travel_time },
        rest,
        step,
      )
    }
  }
}

proof fn runs_add_up(start: Floor, first: Floor, second: Floor, elapsed: Duration, step: Duration) {
  require first.has_run_for(elapsed, start), second.has_run_for(step, first)
  require elapsed >= 0s, step >= 0s, (elapsed + step).micros() == elapsed.micros() + step.micros()

  claim second.has_run_for(elapsed + step, start)

  prove every at in 0..start.units.size { second.has_run_at(at, elapsed + step, start) } by {
    if start.units[at] is :belt(belt, _) and belt.is_running {
      prove every parcel in belt.parcels { second.has_carried(at, parcel, elapsed + step) } by {
        is_carried_on(first, second, at, parcel, elapsed, step)
      }
    }
  }
}

// A belt that has had its turn in a step isn't disturbed by what the later belts drop.
proof fn stays_run(start: Floor, first: Floor, second: Floor, at: Size, elapsed: Duration) {
  require first.has_run_at(at, elapsed, start), second.units.size == first.units.size
  require every i in 0..=at { second.units[i].keeps_all_of(first.units[i]) }
  require every lot: Lot { second.waste.grams_of(lot) >= first.waste.grams_of(lot) }

  claim second.has_run_at(at, elapsed, start)

  if start.units[at] is :belt(belt, _) and belt.is_running {
    prove every parcel in belt.parcels { second.has_carried(at, parcel, elapsed) } by {
      stays_carried(first, second, at, parcel, elapsed)
    }
  }
}

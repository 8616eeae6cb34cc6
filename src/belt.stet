// A belt carries each layer from end to end in a fixed amount of running time.
import ./blend { Lot }
import ./exposure { Exposure }
import ./layer { Layer, grams_in }
import ./weight { Grams }

pub type TravelTime = Duration where it > 0s

pub data Parcel { layer: Layer, time_left: Duration }

pub type Belt {
  pub readonly travel_time: TravelTime,
  pub readonly is_running: Bool = false,
  pub readonly parcels: List<Parcel> = [],  // The one that's furthest along is first.
}
  claim every parcel in @parcels { 0s < parcel.time_left <= @travel_time }
  claim every behind in 0..@parcels.size {
    every ahead in 0..behind { @parcels[ahead].time_left <= @parcels[behind].time_left }
  }

pub spec fn Belt.grams_of(self, lot: Str) -> Int {
  @parcels.sum(parcel => parcel.layer.grams_of(lot))
}

pub spec fn Belt.holds(self, parcel: Parcel) -> Bool {
  any held in @parcels { identical(held, parcel) }
}

// These layers have been put at the near end, in order, and nothing else has changed.
pub spec fn Belt.has_received(self, layers: [Layer], before: Belt) -> Bool {
  @is_running == before.is_running
    and @travel_time == before.travel_time
    and identical(
      @parcels,
      before.parcels + layers.map(layer => Parcel { layer, time_left: @travel_time }),
    )
}

// Each parcel has come nearer the end by just `elapsed`, and those that reached it are `arrived`.
// Their layers are unchanged, so they have the exposure that they were loaded with.
pub spec fn Belt.has_run(self, elapsed: Duration, arrived: [Layer], before: Belt) -> Bool {
  arrived.size + @parcels.size == before.parcels.size
    and (every at, layer in arrived {
      identical(before.parcels[at].layer, layer) and before.parcels[at].time_left <= elapsed
    })
    and every at, parcel in @parcels {
      earlier = before.parcels[arrived.size + at]
      identical(parcel.layer, earlier.layer) and parcel.time_left == earlier.time_left - elapsed
    }
}

pub spec fn Belt.drops_within(self, elapsed: Duration) -> Bool {
  @is_running and any parcel in @parcels { parcel.time_left <= elapsed }
}

pub spec fn Belt.drops_suspect_within(self, elapsed: Duration, allowance: Grams) -> Bool {
  @is_running and any parcel in @parcels {
    parcel.time_left <= elapsed and parcel.layer.exposure.is_suspect(allowance)
  }
}

pub fn Belt.new(travel_time: TravelTime) -> Belt { Belt { travel_time } }

pub fn Belt.set_running(edit self, is_running: Bool) { @is_running = is_running }

pub fn Belt.load(edit self, layer: Layer) {
  claim @has_received([layer], old self)

  @parcels.push(Parcel { layer, time_left: @travel_time })
}

// Returns none if nothing will arrive, because the belt is empty or standing still.
pub fn Belt.time_to_next_arrival(self) -> Duration? {
  claim (result is none) == (not @is_running or @parcels.is_empty())
  claim if result is some(wait) {
    wait > 0s and every parcel in @parcels { wait <= parcel.time_left }
  }

  if @is_running { @parcels.first()?.time_left } else { none }
}

// The exposure of all that will drop off the end in this time, or none if nothing will.
pub fn Belt.exposure_due(self, elapsed: Duration) -> Exposure? {
  claim (result is not none) == @drops_within(elapsed)
  claim every allowance: Grams {
    (result is some(due) and due.is_suspect(allowance)) == @drops_suspect_within(elapsed, allowance)
  }

  if not @is_running { return none }

  var due: Exposure? = none
  for parcel in @parcels {
    if parcel.time_left > elapsed { break }
    due = parcel.layer.exposure.combined(due else :unexposed)
  }

  due
}

// Lets time pass, and returns the layers that drop off the end, in order.
pub fn Belt.advance(edit self, elapsed: Duration) -> List<Layer> {
  require elapsed >= 0s

  claim @is_running == old @is_running and @travel_time == old @travel_time
  claim if @is_running { @has_run(elapsed, result, old self) }
  claim if not @is_running { result.is_empty() and identical(self, old self) }
  claim every lot: Lot {
    @grams_of(lot) + grams_in(result, lot) == (old self).grams_of(lot)
  }

  if not @is_running { return [] }

  var arrived = List<Layer>(), carried = List<Parcel>()
  for at, parcel in @parcels {
    invariant arrived.size + carried.size == at
    invariant every i, moved in carried {
      earlier = @parcels[arrived.size + i]
      earlier.time_left > elapsed
        and identical(moved.layer, earlier.layer)
        and moved.time_left == earlier.time_left - elapsed
    }

    if parcel.time_left <= elapsed {
      arrived.push(parcel.layer)
    } else {
      carried.push(Parcel { ..parcel, time_left: parcel.time_left - elapsed })
    }
  }

  @parcels = carried
  arrived
}

// Takes everything off the belt, wherever it has got to.
pub fn Belt.sweep(edit self) -> List<Layer> {
  claim @parcels.is_empty()
  claim @is_running == old @is_running and @travel_time == old @travel_time
  claim every lot: Lot { grams_in(result, lot) == (old self).grams_of(lot) }

  replace(edit @parcels, []).map(parcel => parcel.layer)
}

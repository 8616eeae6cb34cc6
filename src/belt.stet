// A belt carries each layer from end to end in a fixed amount of running time.
import ./blend { Lot }
import ./layer { Layer, grams_in }

pub type TravelTime = Duration where it > 0s

pub data Parcel { layer: Layer, time_left: Duration }

pub type Belt {
  travel_time: TravelTime,
  pub readonly is_running: Bool = false,
  pub readonly parcels: List<Parcel> = [],  // The one that's furthest along is first.
}

pub spec fn Belt.grams_of(self, lot: Str) -> Int {
  @parcels.sum(parcel => if parcel.layer.lot == lot { parcel.layer.grams } else { 0 })
}

pub fn Belt.new(travel_time: TravelTime) -> Belt { Belt { travel_time } }

pub fn Belt.set_running(edit self, is_running: Bool) { @is_running = is_running }

pub fn Belt.load(edit self, layer: Layer) {
  claim @parcels == old @parcels + [Parcel { layer, time_left: @travel_time }]

  @parcels.push(Parcel { layer, time_left: @travel_time })
}

// Returns none if nothing will arrive, because the belt is empty or standing still.
pub fn Belt.time_to_next_arrival(self) -> Duration? {
  if @is_running { @parcels.first()?.time_left } else { none }
}

// Lets time pass, and returns the layers that drop off the end, in order.
pub fn Belt.advance(edit self, elapsed: Duration) -> List<Layer> {
  claim if not @is_running { result.is_empty() and self == old self }
  claim every lot: Lot {
    @grams_of(lot) + grams_in(result, lot) == (old self).grams_of(lot)
  }

  if not @is_running { return [] }

  var arrived = List<Layer>(), carried = List<Parcel>()
  for parcel in @parcels {
    if parcel.time_left <= elapsed {
      arrived.push(parcel.layer)
    } else {
      carried.push(Parcel { ..parcel, time_left: parcel.time_left - elapsed })
    }
  }

  @parcels = carried
  arrived
}

// Takes everything off the belt, wherever it has got to.
pub fn Belt.sweep(edit self) -> List<Layer> {
  claim @parcels.is_empty()
  claim every lot: Lot { grams_in(result, lot) == (old self).grams_of(lot) }

  replace(edit @parcels, []).map(parcel => parcel.layer)
}

// How near some material has come to the bad lot.
//
// The plant is traced without knowing the mingling allowance. Each piece of material carries the
// least allowance at which it could hold some of the bad lot, and the allowance is only compared
// with that at the end. That's why allowing more mingling can't take anything off the suspect list.
import ./weight { Grams }

pub type Exposure = unexposed | from_mingling(Grams)

// Says whether the material could hold some of the bad lot, under this allowance.
pub fn Exposure.is_suspect(self, allowance: Grams) -> Bool {
  self is :from_mingling(least) and least <= allowance
}

// Says whether this is suspect whenever the other is.
pub spec fn Exposure.covers(self, other: Exposure) -> Bool {
  every allowance: Grams {
    if other.is_suspect(allowance) { @is_suspect(allowance) }
  }
}

// The exposure of two materials once they're put together.
pub fn Exposure.combined(self, other: Exposure) -> Exposure {
  claim every allowance: Grams {
    result.is_suspect(allowance) == (@is_suspect(allowance) or other.is_suspect(allowance))
  }

  match (self, other) {
    (:unexposed, _) => other
    (_, :unexposed) => self
    (:from_mingling(a), :from_mingling(b)) => :from_mingling(min(a, b))
  }
}

// The exposure that this material gives to other material, `distance` grams away in a silo.
pub fn Exposure.across(self, distance: Grams) -> Exposure {
  claim every allowance: Grams {
    result.is_suspect(allowance) == (@is_suspect(allowance) and distance <= allowance)
  }

  match self {
    :unexposed => :unexposed
    :from_mingling(least) => :from_mingling(max(least, distance))
  }
}

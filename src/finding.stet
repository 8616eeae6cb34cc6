// What the trace found out about a batch or a bag, and the verdict that an allowance makes of it.
import ./exposure { Exposure }
import ./weight { Grams }

pub table Verdict   | label: Str {
  affected          | "affected"
  possibly_affected | "possibly affected"
  clear             | "clear"
}

pub data Finding {
  is_likely: Bool = false,  // Whether the likely ingredients include the bad lot.
  exposure: Exposure = :unexposed,
}

pub fn Finding.verdict(self, allowance: Grams) -> Verdict {
  claim (result == :affected) == @is_likely
  claim (result == :clear) == (not @is_likely and not @exposure.is_suspect(allowance))

  if @is_likely {
    :affected
  } else if @exposure.is_suspect(allowance) {
    :possibly_affected
  } else {
    :clear
  }
}

// The finding for a bag that's filled from two batches. It gets the worse of their verdicts.
pub fn Finding.combined(self, other: Finding) -> Finding {
  claim every allowance: Grams {
    (result.verdict(allowance) == :clear)
      == (@verdict(allowance) == :clear and other.verdict(allowance) == :clear)
  }

  claim every allowance: Grams {
    (result.verdict(allowance) == :affected)
      == (@verdict(allowance) == :affected or other.verdict(allowance) == :affected)
  }

  Finding { is_likely: @is_likely or other.is_likely, exposure: @exposure.combined(other.exposure) }
}

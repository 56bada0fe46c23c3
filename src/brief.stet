// What a trip is planned from.
import ./network { Network, Stock }

// It only borrows, since a country's network is too large to copy.
pub data Brief {
  district: read Network,
  stock: read Stock,
  wanted: read Stock,         // The shops' targets. It's empty for a trip without `days`.
  load: read Map<Int, Size>,  // The new stock in the van, by part.
  max_shops: Int,
}

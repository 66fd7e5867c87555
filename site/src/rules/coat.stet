import json { Json }
import ./length { Height }
import ./looks { Color, Cut }
import ./season { Year }

// It fits any height from `low` to `high`. `owner` is the id of the child who has it from its first
// winter until somebody wears it. The family gives it an id as it's added.
pub data Coat {
  key id: Int = 0,
  name: Text,
  low: Height,
  high: Height,
  first_winter: Year,
  owner: Int? = none,
  color: Color = :red,
  cut: Cut = :duffle,
} where low <= high

pub Coat is Json

// The one coat whose journey is picked out in every drawing.
import ../rules/coat { Coat }
import ./saved

var chosen: Int? = none

// It's none once that coat has been removed.
live followed = saved.plan.coats.first_where(coat => coat.id == @chosen)?.id

pub fn toggle(id: Int) {
  @chosen = if @chosen == id { none } else { some(id) }
}

pub fn is_followed(coat: Coat) -> Bool { @followed == coat.id }

pub fn is_dimmed(coat: Coat) -> Bool { @followed is some(id) and id != coat.id }

// A later coat may be given the removed one's id.
task forget_removed {
  run while @chosen is not none and @followed is none

  @chosen = none
}

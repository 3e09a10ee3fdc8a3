// What an almanac is asked to cover, and where it's seen from.
import ./calendar { Offset }
import ./globe { Place }
import ./sky { Sky }
import ./timeline { Timeline }
import ./watch { Topic, Watch }

// Times are on longitude 0's clock unless this is `local`, so an offset always has its place.
pub type Viewpoint =
  | whole_world
  | at(Place)
  | local(Place)  // at that place, and by its own clock

pub fn Viewpoint.place(self) -> Place? {
  match self {
    :whole_world => none
    :at(place) | :local(place) => place
  }
}

// Returns how far the times that are printed are ahead of longitude 0's.
pub fn Viewpoint.offset(self) -> Offset {
  match self {
    :whole_world | :at(_) => 0
    :local(place) => place.offset
  }
}

pub type Edition {
  pub readonly sky: read Sky,
  pub readonly times: Timeline,
  pub readonly viewpoint: Viewpoint,
  pub readonly only: Topic?,
  pub readonly watches: List<Watch>,  // those that `only` leaves
}

pub fn Edition.new(
  sky: Sky,
  times: Timeline,
  take viewpoint: Viewpoint = :whole_world,
  only: Topic? = none,
) -> Edition {
  Edition { sky, times, viewpoint, only, watches: watch.chosen(sky, only) }
}

// The margin that README.md gives for a refusal. A request has to pass a stricter search, so that
// the usual one will still find its block when its time comes, weeks later and from other tracks.
import ./blocks { Opening }
import ./mount { Mount, Stance }
import ./search { Search }
import ./sky { Track }

// Precession moves a source by up to a quarter of this in a month, and near the top of a pass that
// can shorten it by minutes. The rest leaves it about a second to spare at each end.
const degrees_lower = 0.005

// A turn that's timed from other tracks may be rounded up to another second.
const turns_longer = 1s

// A request is judged before it's saved, and can only be planned after that.
const dish_free_later = 1s

// The same path, with only as much of each pass as a track made a month later is sure to have.
pub fn lower(track: Track) -> Track { track.with_limit_raised(degrees_lower) }

pub fn stricter(search: Search) -> Search {
  stance = search.opening.stance
  later = Stance { ..stance, free_at: stance.free_at + dish_free_later }
  Search {
    ..search,
    mount: Mount { ..search.mount, padding_seconds: turns_longer.seconds() },
    reference: lower(search.reference),
    target: lower(search.target),
    opening: Opening { ..search.opening, stance: later },
  }
}

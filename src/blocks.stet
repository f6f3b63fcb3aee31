// Fits one observation between two scans of a reference source.
import ./dates { Dates }
import ./mount { Mount, Scan, Stance }
import ./search { Search }
import ./site { Seconds, Site, Source }
import ./sky { Track }

// The scans of one observation. Both reference scans are of the same source. If the target waits,
// it doesn't move up when the first scan ends early, since that would break the second gap.
pub data Block { reference: Source, before: Scan, target: Scan, after: Scan, target_waits: Bool }

// Free time on the dish. The target has to be within `dates` and finished by `deadline`, and the
// dish has to be left time to turn to `next`.
pub data Opening {
  stance: Stance,
  not_before: Moment,
  deadline: Moment,
  next: Scan? = none,
  dates: Dates = Dates {},
}

data Reference { source: Source, track: Track }

spec fn Reference.is_at(self, site: Site) -> Bool {
  site.references.has(@source) and @source.has_track(site.place, @track, none)
}

// A site, with the tracks of its reference sources around one date.
pub type Fitter { pub readonly site: Site, pub readonly mount: Mount, references: List<Reference> }
  claim @site.has_mount(@mount)
  claim every reference in @references { reference.is_at(@site) }

pub fn Fitter.new(site: Site, date: Moment) -> Fitter {
  claim identical(result.site, site)

  references =
    site.references.map(source => Reference { source, track: source.track(site.place, date) })
  Fitter { site, mount: site.mount(), references }
}

// The same fitter, with only some of its reference sources.
pub fn Fitter.only(self, is_wanted: fn(Source) -> Bool) -> Fitter {
  claim identical(result.site, @site) and result.mount == @mount

  Fitter { ..self, references: @references.filter(reference => is_wanted(reference.source)) }
}

// Whether the dish can get to each scan of a block in turn.
pub fn Block.is_reachable(self, mount: Mount, stance: Stance) -> Bool {
  claim if result { stance.free_at < @before.start < @after.end }

  mount.has_time_to_turn(stance, @before)
    and mount.has_time_to_turn(@before.stance_after(), @target)
    and mount.has_time_to_turn(@target.stance_after(), @after)
}

pub spec fn Block.fits(self, mount: Mount, opening: Opening) -> Bool {
  @is_reachable(mount, opening.stance)
    and opening.dates.contain(@target)
    and if opening.next is some(next) { mount.has_time_to_turn(@after.stance_after(), next) }
}

// Whether a block has room for a recording of this length, between scans of one of the site's
// reference sources. Each gap counts from when a recorder that keeps good time would end.
pub spec fn Block.brackets(self, site: Site, seconds: Seconds) -> Bool {
  gap = 1s * site.allowed_gap_seconds
  site.references.has(@reference)
    and site.is_scan_of(@before, @reference, site.reference_seconds)
    and site.has_room_for(@target, seconds)
    and site.is_scan_of(@after, @reference, site.reference_seconds)
    and @target.start - @before.start <= 1s * site.reference_seconds + gap
    and @after.start - @target.start <= 1s * seconds + gap
}

// Returns the block that ends first, whichever reference source that takes.
pub fn Fitter.fit(self, target: Track, seconds: Seconds, opening: Opening) -> Block? {
  claim if result is some(block) { block.fits(@mount, opening) }
  claim if result is some(block) {
    identical(block.target.track, target) and block.brackets(@site, seconds)
  }

  var best: Block? = none
  for reference in @references {
    deadline = min(opening.deadline, best?.after.end else opening.deadline)
    search = @search(reference.track, target, seconds, Opening { ..opening, deadline })
    block = search.first_block(reference.source) else continue
    if best is some(earlier) and earlier.after.end <= block.after.end { continue }
    best = block
  }

  best
}

// Whether some block fits with enough to spare that it will still fit when its time comes.
pub fn Fitter.fits_with_margin(self, target: Track, seconds: Seconds, opening: Opening) -> Bool {
  @references.any(reference => {
    search = @search(reference.track, target, seconds, opening).with_margin()
    search.first_block(reference.source) is not none
  })
}

fn Fitter.search(
  self,
  reference: Track,
  target: Track,
  seconds: Seconds,
  opening: Opening,
) -> Search {
  Search {
    mount: @mount,
    reference,
    reference_length: @site.scan_length(@site.reference_seconds),
    target,
    target_length: @site.scan_length(seconds),
    spare: @site.spare_time(),
    pause: @site.longest_pause(),
    opening,
  }
}

// Fits one observation into an opening, by searching with each reference source in turn.
import ./blocks { Block, Opening }
import ./margin
import ./mount { Mount }
import ./search { Search }
import ./site { Seconds, Site, Source }
import ./sky { Track }

data Reference { source: Source, track: Track }

spec fn Reference.is_at(self, site: Site) -> Bool {
  site.references.has(@source) and @source.has_track(site.place, @track, none)
}

// A site, with the tracks of its reference sources around one date.
pub type Fitter { pub readonly site: Site, pub readonly mount: Mount, references: List<Reference> }
  claim @site.has_mount(@mount)
  claim every reference in @references { reference.is_at(@site) }

pub fn Fitter.new(site: Site, date: Moment) -> Fitter {
  claim identical(result.site, site)

  references =
    site.references.map(source => Reference { source, track: source.track(site.place, date) })
  Fitter { site, mount: site.mount(), references }
}

// The same fitter, with only some of its reference sources.
pub fn Fitter.only(self, is_wanted: fn(Source) -> Bool) -> Fitter {
  claim identical(result.site, @site) and result.mount == @mount

  Fitter { ..self, references: @references.filter(reference => is_wanted(reference.source)) }
}

// Returns the block that ends first, whichever reference source that takes.
pub fn Fitter.fit(self, target: Track, seconds: Seconds, opening: Opening) -> Block? {
  claim if result is some(block) { block.fits(@mount, opening) }
  claim if result is some(block) {
    identical(block.target.track, target) and block.brackets(@site, seconds)
  }

  var best: Block? = none
  for reference in @references {
    deadline = min(opening.deadline, best?.after.end else opening.deadline)
    search = @search(reference.track, target, seconds, Opening { ..opening, deadline })
    block = search.first_block(reference.source) else continue
    if best is some(earlier) and earlier.after.end <= block.after.end { continue }
    best = block
  }

  best
}

// Whether some block fits with enough to spare that it will still fit when its time comes.
pub fn Fitter.fits_with_margin(self, target: Track, seconds: Seconds, opening: Opening) -> Bool {
  @references.any(reference => {
    search = margin.stricter(@search(reference.track, target, seconds, opening))
    search.first_block(reference.source) is not none
  })
}

fn Fitter.search(
  self,
  reference: Track,
  target: Track,
  seconds: Seconds,
  opening: Opening,
) -> Search {
  Search {
    mount: @mount,
    reference,
    reference_length: @site.scan_length(@site.reference_seconds),
    target,
    target_length: @site.scan_length(seconds),
    spare: @site.spare_time(),
    pause: @site.longest_pause(),
    opening,
  }
}

// One observation between two scans of a reference source, and the free time that it has to fit.
import ./dates { Dates }
import ./mount { Mount, Scan, Stance }
import ./site { Seconds, Site, Source }

// The scans of one observation. Both reference scans are of the same source. If the target waits,
// it doesn't move up when the first scan ends early, since that would break the second gap.
pub data Block { reference: Source, before: Scan, target: Scan, after: Scan, target_waits: Bool }

// Free time on the dish. The target has to be within `dates` and finished by `deadline`, and the
// dish has to be left time to turn to `next`.
pub data Opening {
  stance: Stance,
  not_before: Moment,
  deadline: Moment,
  next: Scan? = none,
  dates: Dates = Dates {},
}

// Whether the dish can get to each scan of a block in turn.
pub fn Block.is_reachable(self, mount: Mount, stance: Stance) -> Bool {
  claim if result { stance.free_at < @before.start < @after.end }

  mount.has_time_to_turn(stance, @before)
    and mount.has_time_to_turn(@before.stance_after(), @target)
    and mount.has_time_to_turn(@target.stance_after(), @after)
}

pub spec fn Block.fits(self, mount: Mount, opening: Opening) -> Bool {
  @is_reachable(mount, opening.stance)
    and opening.dates.contain(@target)
    and if opening.next is some(next) { mount.has_time_to_turn(@after.stance_after(), next) }
}

// Whether a block has room for a recording of this length, between scans of one of the site's
// reference sources. Each gap counts from when a recorder that keeps good time would end.
pub spec fn Block.brackets(self, site: Site, seconds: Seconds) -> Bool {
  gap = 1s * site.allowed_gap_seconds
  site.references.has(@reference)
    and site.is_scan_of(@before, @reference, site.reference_seconds)
    and site.has_room_for(@target, seconds)
    and site.is_scan_of(@after, @reference, site.reference_seconds)
    and @target.start - @before.start <= 1s * site.reference_seconds + gap
    and @after.start - @target.start <= 1s * seconds + gap
}

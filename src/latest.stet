// The stutter with the highest frame number, which `l` jumps to.
import ./cause { Cause, CauseId }
import ./stutter { Stutter }

// It has its own copy of the stutter, which may be too mild for its cause to keep.
pub data Latest { cause: CauseId, found: Stutter }

pub spec fn Latest.is_latest_of(self, stutters: [Stutter], causes: [Cause]) -> Bool {
  (any each in stutters { identical(each, @found) })
    and (every each in stutters { each.frame.heading.number <= @found.frame.heading.number })
    and causes.get(@cause) is some(blamed)
    and @found.is_blamed_on(blamed.path)
}

// An area's first frames are judged late, so the last to be found needn't be the latest.
pub fn keep_latest(edit latest: Latest?, cause: CauseId, found: Stutter) {
  if latest is some(kept) and kept.found.number() > found.number() { return }
  latest = Latest { cause, found }
}

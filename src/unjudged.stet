// The areas that have whole frames, but too few for them to be judged. A freeze may be among those.
import ./areas { Areas, frames_to_learn }
import ./baseline { Baseline }
import ./event { Micros }
import ./frame { Frame }
import ./verdicts { seen_in }

pub data UnjudgedArea { name: Text, frame_count: Size, longest: Micros, longest_number: Size }

spec fn UnjudgedArea.sums_up(self, seen: [Frame]) -> Bool {
  @frame_count == seen.size
    and seen.size < 30
    and (every each in seen { each.duration <= @longest })
    and any each in seen {
      each.duration == @longest and each.heading.number == @longest_number
    }
}

// Areas go by their longest frames, with the longest and then the earliest first.
pub fn list(all: Areas) -> List<UnjudgedArea> {
  claim every listed in result { listed.sums_up(seen_in(all.whole_frames, listed.name)) }

  // No freeze is hidden: an area that's left out has been judged, or has no frames.
  claim every area: Text {
    if 1 <= seen_in(all.whole_frames, area).size < 30 {
      any listed in result { listed.name == area }
    }
  }

  var areas = all.baselines.filter_map((_, known) => as_unjudged(known))
  areas.sort_by(area => (-area.longest, area.longest_number))
  areas
}

fn as_unjudged(known: Baseline) -> UnjudgedArea? {
  claim (result is not none) == (1 <= known.frames.size < 30)
  claim if result is some(listed) {
    listed.name == known.area and listed.sums_up(known.frames.items())
  }

  if known.frames.size >= frames_to_learn { return none }

  // Of frames that are equally long, this is the earliest.
  at = try known.frames.map(each => each.duration).find_max_by(duration => duration)
  UnjudgedArea {
    name: known.area,
    frame_count: known.frames.size,
    longest: known.frames[at].duration,
    longest_number: known.frames[at].heading.number,
  }
}

// Finds out whether a cause's stutters recur on a regular beat.
import ./event { Micros }
import ./median { median }

part proofs/beat

// Only the latest hitches count, so a beat that begins late in a playtest is still found.
const max_hitches = 32

// With fewer gaps than this, chance alone would often look like a beat.
const min_gaps_on_beat = 4

// Stutters whose frame numbers differ by no more than this are in one hitch.
const max_frames_apart = 3

// A chain of stutters that are so close together that a player feels them as one.
type Hitch { epoch: Size, start: Micros, first_frame: Size, last_frame: Size }

// The hitches are in the order of their frames. Old ones are kept, since they're among the latest
// again if frames that are judged late join the newer ones together.
pub type Rhythm {
  hitches: List<Hitch> = [],

  // The frame number of every stutter that has been added. Only proofs keep these.
  frames: ProofOnly<List<Size>> = proof_only([]),
}
  // Every stutter is in a hitch, and every hitch begins and ends with a stutter.
  claim every number in @frames {
    any hitch in @hitches { hitch.first_frame <= number <= hitch.last_frame }
  }
  claim every hitch in @hitches {
    hitch.first_frame <= hitch.last_frame
      and @frames.has(hitch.first_frame)
      and @frames.has(hitch.last_frame)
  }

  // Stutters that are up to 3 frames apart are never counted as two hitches.
  claim every later in 0..@hitches.size {
    every earlier in 0..later {
      @hitches[earlier].last_frame + 3 < @hitches[later].first_frame
    }
  }

  // No hitch goes on across a longer pause.
  claim every hitch in @hitches {
    every number in hitch.first_frame..hitch.last_frame { stutters_soon_after(@frames, number) }
  }

spec fn stutters_soon_after(frames: [Size], number: Int) -> Bool {
  any next in frames { number < next <= number + 3 }
}

pub spec fn Rhythm.has_stutter(self, frame_number: Size) -> Bool { @frames.has(frame_number) }

pub spec fn Rhythm.has_hitch_from(self, frame_number: Int, start: Int, epoch: Int) -> Bool {
  any hitch in @hitches {
    hitch.first_frame == frame_number and hitch.start == start and hitch.epoch == epoch
  }
}

pub fn Rhythm.new() -> Rhythm { Rhythm {} }

// An area's first frames are judged late, so stutters may come out of order.
pub fn Rhythm.add(edit self, frame_number: Size, start: Micros, epoch: Size) {
  claim every number: Size {
    @has_stutter(number) == (number == frame_number or (old self).has_stutter(number))
  }

  // A hitch starts when its first frame does.
  claim every hitch in @hitches {
    (hitch.first_frame == frame_number and hitch.start == start and hitch.epoch == epoch)
      or any known in old @hitches {
        known.first_frame == hitch.first_frame
          and known.start == hitch.start
          and known.epoch == hitch.epoch
      }
  }

  @frames = proof_only(@frames + [frame_number])

  // The stutter joins whichever hitches are within its reach, on either side.
  from = @hitches.partition_point(hitch => hitch.last_frame < frame_number - max_frames_apart)
  to = @hitches.partition_point(hitch => hitch.first_frame <= frame_number + max_frames_apart)
  var joined = Hitch { epoch, start, first_frame: frame_number, last_frame: frame_number }
  if from < to {
    if @hitches[from].first_frame < frame_number { joined = @hitches[from] }
    joined.last_frame = max(@hitches[to - 1].last_frame, frame_number)
  }

  @hitches.remove_range(from, to)
  @hitches.insert(from, joined)
}

// The same stutters make the same hitches, in whatever order they were added.
pub proof fn order_of_judging_is_irrelevant(a: Rhythm, b: Rhythm) {
  require every number: Size { a.has_stutter(number) == b.has_stutter(number) }

  claim a.hitches.map(hitch => (hitch.first_frame, hitch.last_frame))
    == b.hitches.map(hitch => (hitch.first_frame, hitch.last_frame))

  hitches_agree(a, b, a.hitches.size)
}

// Whether a hitch comes one, two or three beats after the one before, to within a tenth of a beat,
// and in the same epoch of the game's clock.
spec fn keeps_beat(hitches: [Hitch], at: Int, period: Int) -> Bool {
  (hitches.get(at - 1), hitches.get(at)) is (some(earlier), some(later))
    and earlier.epoch == later.epoch
    and any beats in 1..4 {
      (beats * 10 - 1) * period <= (later.start - earlier.start) * 10 <= (beats * 10 + 1) * period
    }
}

// Returns the median gap between hitches, if at least three quarters of the gaps keep that beat.
pub fn Rhythm.beat(self) -> Micros? {
  // No beat is reported unless most of the latest hitches really keep it.
  claim if result is some(found) {
    recent = @hitches[max(@hitches.size - 32, 0)..]
    regular = range_list(1, recent.size).count(at => keeps_beat(recent, at, found))
    found > 0 and regular >= 4 and regular * 4 >= (recent.size - 1) * 3
  }

  latest = @hitches.last_items(max_hitches)
  if latest.is_empty() { return none }

  gaps = List.filled_by(latest.size - 1, at => gap_between(latest[at], latest[at + 1]))
  lengths = gaps.filter_map(gap => gap)
  if lengths.is_empty() { return none }

  period = median(lengths)
  on_beat = gaps.count(gap => is_on_beat(gap, period))
  spec later = range_list(1, latest.size)
  prove every at, gap in gaps {
    is_on_beat(gap, period) == keeps_beat(latest, at + 1, period)
  }

  prove on_beat == later.count(at => keeps_beat(latest, at, period))
  if on_beat >= min_gaps_on_beat and on_beat * 4 >= gaps.size * 3 { period } else { none }
}

// A gap has no length if the clock went back in it, as when the game is restarted, or stood still.
fn gap_between(earlier: Hitch, later: Hitch) -> Micros? {
  if earlier.epoch != later.epoch or later.start <= earlier.start { return none }
  later.start - earlier.start
}

// Regular work doesn't always cause a stutter, so a gap may skip a beat or two.
fn is_on_beat(gap: Micros?, period: Micros) -> Bool {
  gap is some(length) and [1, 2, 3].any(beats => (length - beats * period).abs() * 10 <= period)
}

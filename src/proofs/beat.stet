// Why a set of stutters can be made into hitches in only one way.
part of beat

spec fn Hitch.spans_same_frames(self, other: Hitch) -> Bool {
  @first_frame == other.first_frame and @last_frame == other.last_frame
}

spec fn first_hitches_agree(a: Rhythm, b: Rhythm, count: Int) -> Bool {
  count <= a.hitches.size
    and count <= b.hitches.size
    and every at in 0..count { a.hitches[at].spans_same_frames(b.hitches[at]) }
}

// After the hitches that they agree on, `b` has to have one for the next stutter of `a`.
proof fn next_hitch_is_no_later(a: Rhythm, b: Rhythm, at: Size) {
  require every number: Size { a.has_stutter(number) == b.has_stutter(number) }
  require first_hitches_agree(a, b, at) and at < a.hitches.size

  claim at < b.hitches.size and b.hitches[at].first_frame <= a.hitches[at].first_frame

  prove b.has_stutter(a.hitches[at].first_frame)
}

// A hitch of `b` can't go on across the pause that ends one of `a`.
proof fn hitch_is_no_longer(a: Rhythm, b: Rhythm, at: Size) {
  require every number: Size { a.has_stutter(number) == b.has_stutter(number) }
  require at < a.hitches.size and at < b.hitches.size
  require a.hitches[at].first_frame == b.hitches[at].first_frame

  claim b.hitches[at].last_frame <= a.hitches[at].last_frame

  prove every number in b.frames { a.has_stutter(number) }
}

proof fn hitches_agree(a: Rhythm, b: Rhythm, count: Size) {
  require every number: Size { a.has_stutter(number) == b.has_stutter(number) }
  require count <= a.hitches.size
  decreases count

  claim first_hitches_agree(a, b, count)

  if count > 0 {
    hitches_agree(a, b, count - 1)

    // Neither's next hitch begins later than the other's, or ends later.
    next_hitch_is_no_later(b, a, count - 1)
    next_hitch_is_no_later(a, b, count - 1)
    hitch_is_no_longer(a, b, count - 1)
    hitch_is_no_longer(b, a, count - 1)
  }
}

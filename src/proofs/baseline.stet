// Why following children by name, as `own_times` does, finds the work that has the same path,
// and why its samples also give that work's runs.
part of baseline

// Whether `found` is the work in `other` that has this path, or is none because no work does.
spec fn is_position_of(path: [Text], other: Frame, found: Size?) -> Bool {
  match found {
    some(at) => at < other.work.size and other.path_to(at) == path
    none => every at in 0..other.work.size { other.path_to(at) != path }
  }
}

proof fn child_is_found(path: [Text], other: Frame, found: Size?, name: Text) {
  require is_position_of(path, other, found)

  spec child = if found is some(at) { other.work[at].children.get(name) } else { none }
  claim is_position_of(path + [name], other, child)

  prove every at, each in other.work {
    if other.path_to(at) == path + [name] { child == at }
  } by {
    if (each.parent, found) is (some(parent), some(position)) {
      frame.paths_are_distinct(other, parent, position)
    }
  }
}

proof fn own_time_is_found(path: [Text], other: Frame, found: Size?) {
  require is_position_of(path, other, found)

  claim other.own_time_of(path) == if found is some(at) { other.work[at].own } else { 0 }

  if found is some(position) {
    prove every at in 0..other.work.size {
      if other.path_to(at) == path { at == position }
    } by {
      frame.paths_are_distinct(other, at, position)
    }
  }
}

proof fn most_frames_are_ordinary(frames: [Frame], threshold: Threshold) {
  require frames.map(each => each.duration).count(value => value > median_duration(frames)) * 2
    <= frames.size

  claim ordinary_frames(frames, threshold).size * 2 >= frames.size

  spec usual = median_duration(frames)

  // Half of the frames take no longer than the median, and none of those is a stutter.
  prove frames.count(each => each.duration <= usual) * 2 >= frames.size
  prove frames.count(each => not threshold.is_passed(each.duration, usual))
    >= frames.count(each => each.duration <= usual)
}

pub proof fn samples_hold_the_runs(samples: [Sample], subject: Frame, ordinary: [Frame], at: Size) {
  require are_samples(samples, subject, ordinary) and at < subject.work.size
  decreases samples.size

  claim samples.filter_map(sample => sample[at]) == runs_in(ordinary, subject.path_to(at))

  if not samples.is_empty() {
    samples_hold_the_runs(samples[..samples.size - 1], subject, ordinary[..samples.size - 1], at)
  }
}

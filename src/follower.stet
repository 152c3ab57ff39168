// Follows a log as it grows, in place or by longer copies, and as it's emptied or replaced.
import io
import system
import ./monitor { Monitor }
import ./open_line { OpenLine }

// A chunk is at most 256 KB, so keys are still answered while a long log is being read.
const chunks_per_poll = 8

// This covers several lines, whose times won't be the same after the game restarts.
const tail_size = 256

// About a second of polls. Giving up on a file sooner could lose a rotated log's last lines.
const failures_before_reopening = 20

pub type Progress = caught_up | behind

pub type Follower {
  pub readonly path: Path,
  file: io.File? = none,
  place: Place = Place {},
  failures_in_a_row: Size = 0,
}

// How far the file has been read.
type Place {
  offset: Size = 0,
  tail: List<u8> = [],              // The bytes just before `offset`.
  line: OpenLine = OpenLine.new(),  // What has come since the last newline.
}

pub fn Follower.new(take path: Path) -> Follower { Follower { path } }

// Gives the monitor some of the lines that it hasn't seen. After a failure, it can be called again.
pub fn Follower.poll(edit self, edit watcher: Monitor) -> Progress {
  progress = @read_chunks(edit watcher) catch e {
    @failures_in_a_row += 1
    if @failures_in_a_row >= failures_before_reopening { @reopen() }
    fail e
  }

  @failures_in_a_row = 0
  progress
}

// An open file can fail for good, as when a share drops. The place is kept, since its tail will
// show whether this is still the same log.
fn Follower.reopen(edit self) {
  _ = stat_log(@path)
  @file = io.open(@path)
  @failures_in_a_row = 0
}

fn Follower.read_chunks(edit self, edit watcher: Monitor) -> Progress {
  for _ in 0..chunks_per_poll {
    if not @read_chunk(edit watcher) and not @open_if_new(edit watcher) { return :caught_up }
  }

  :behind
}

// Returns false if there's no more to read.
fn Follower.read_chunk(edit self, edit watcher: Monitor) -> Bool {
  file = @file else return false

  // The tail is read again, since a file that was emptied may have grown past `offset` already.
  var bytes = List<u8>()
  _ = file.read_more(@place.offset - @place.tail.size, edit bytes)
  if not bytes.starts_with(@place.tail) {
    @place = Place {}
    watcher.restart_log()
    return true
  }

  fresh = bytes[@place.tail.size..]
  if fresh.is_empty() { return false }

  @place.offset += fresh.size
  @place.tail = bytes.last_items(tail_size)
  @place.add_lines(fresh, edit watcher)
  true
}

// Gives the monitor each line that these bytes finish.
fn Place.add_lines(edit self, bytes: [u8], edit watcher: Monitor) {
  var rest = bytes
  while rest.find('\n') is some(end) {
    @line.add(rest[..end])
    watcher.add_line(@line.kept)
    @line.clear()
    rest = rest[end + 1..]
  }

  @line.add(rest)
}

// Returns false if the path still leads to the file that's open.
fn Follower.open_if_new(edit self, edit watcher: Monitor) -> Bool {
  current = stat_log(@path)
  if @file is some(file) and file.stat().is_same_file(current) { return false }

  // The game may have added to the old file since it was last read, just before moving it aside.
  if @read_chunk(edit watcher) { return true }

  // This may be a longer copy of the same log. The place is kept until its tail shows otherwise.
  @file = io.open(@path)
  true
}

// Fails unless the path leads to a plain file.
fn stat_log(path: Path) -> system.Stat {
  found = io.stat(path) else fail io.error(path, :missing)
  if found.kind is :folder { fail io.error(path, :is_folder) }

  // Reading a pipe would freeze the screen until its writer had something to say.
  if found.kind is not :file { fail io.error(path, :not_file) }
  found
}

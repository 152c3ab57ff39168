// What the user is looking at. This module knows nothing about the screen or about files.
import ./monitor { CauseId, Monitor }

// How reading the log is going.
pub type Status = catching_up | following | waiting | failing(reason: Text)

pub type App {
  pub readonly log_name: Text,
  pub monitor: Monitor,
  pub status: Status = :catching_up,
}

pub fn App.new(log_name: Str, take monitor: Monitor) -> App { App { log_name, monitor } }

// The cause that has lost players the most time comes first.
pub fn App.ranking(self) -> List<CauseId> {
  ids: List<CauseId> = List.filled_by(@monitor.causes.size, id => id)
  ids.sorted_by(id => -@monitor.causes[id].lost)
}

// The part of the models that says when a rename stops a restore. A drop leaves a marker in each
// group or list around its path, and each later change is made to the markers as it comes.

import oldrows { Change }

// `taken_by` has the drops that the marker went in, with where it was and whether it was lost then.
data Marker {
  home: Text,
  path: Text,
  is_lost: Bool = false,
  taken_by: List<(Int, Text, Bool)> = [],
}

data Drop { serial: Int, path: Text, list: Int?, markers: List<Marker> }

// The drops that haven't been undone, oldest first.
pub type Markers { drops: List<Drop> = [], drop_count: Int = 0 }

pub fn Markers.new() -> Markers { Markers {} }

fn is_under(path: Str, outer: Str) -> Bool { "{path}.".starts_with("{outer}.") }

// `list` is the serial of the list that the change's path is, or is in.
pub fn Markers.follow(edit self, change: Change, is_of_a_field: Bool, list: Int? = none) {
  match change {
    :rename(from, to) if not is_of_a_field => @rename(from, to, list)
    :drop(path) => @drop(path, list)
    :restore(path) => @restore(path)
    else => {}
  }
}

fn Markers.rename(edit self, from: Str, to: Str, list: Int?) {
  for edit drop in @drops {
    if list is not none and list != drop.list { continue }
    for edit marker in drop.markers {
      if not is_under(marker.path, from) or (marker.is_lost and marker.path == from) { continue }
      marker.path = to + marker.path[from.size..]
      marker.is_lost = marker.is_lost and marker.path != marker.home
    }
  }
}

fn Markers.drop(edit self, path: Str, list: Int?) {
  serial = copy @drop_count
  for edit drop in @drops {
    for edit marker in drop.markers {
      if not is_under(marker.path, path) { continue }
      marker.taken_by.push((serial, marker.path, marker.is_lost))
      marker.is_lost = marker.path != marker.home
    }
  }

  names = path.split('.').list()
  homes = List.filled_by(names.size - 1, at => names[..at + 1].join("."))
  @drops.push(Drop { serial, path, list, markers: homes.map(home => Marker { home, path: home }) })
  @drop_count += 1
}

fn Markers.restore(edit self, path: Str) {
  undone = @drops.remove(@drops.find_last_where(drop => drop.path == path) else return)
  for edit drop in @drops {
    for edit marker in drop.markers {
      at = marker.taken_by.find_where(taken => taken.0 == undone.serial) else continue
      (_, then, is_lost) = copy marker.taken_by[at]
      marker = Marker { home: marker.home, path: then, is_lost, taken_by: marker.taken_by[..at] }
    }
  }
}

// A marker is in the way unless it's at home, or has ended up in a group that was inside its own.
pub fn Markers.forbid(self, change: Change) -> Bool {
  :restore(path) = change else return false
  drop = @drops.last_where(drop => drop.path == path) else return false
  drop.markers.any(marker => {
    inner = drop.markers.filter(other => other.home.size > marker.home.size)
    marker.path != marker.home and not inner.any(other => is_under(marker.path, other.home))
  })
}

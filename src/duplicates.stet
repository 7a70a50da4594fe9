// Finds the delivery that an upload is a copy of.
import io
import ./delivery { Delivery }
import ./site { Site }

// An earlier delivery's file, which is in archive/ or held/.
pub data Earlier { folder: Text, name: Text, delivery: Delivery, stat: io.Stat }

pub fn Earlier.path(self) -> Text { "{@folder}/{@name}" }

// Returns the latest of the shop's earlier deliveries that has the same bytes as the file at
// `path`.
pub fn find_match(home: Site, path: Str, upload: Delivery) -> Earlier? {
  size = try home.top.stat(path)?.size
  files = files_before(home, upload, "archive") + files_before(home, upload, "held")
  candidates = files.filter(file => file.stat.size == size)
  for file in candidates.sorted_by(file => -file.delivery.number) {
    if is_copy(home, path, file.path()) { return file }
  }

  none
}

fn files_before(home: Site, upload: Delivery, stage: Str) -> List<Earlier> {
  folder = "{stage}/{upload.shop}"
  entries = home.top.list(folder) catch io.Error { reason: :missing | :not_folder, .. } { [] }
  entries.filter_map(entry => {
    if entry.stat.kind is not :file or delivery.is_temporary(entry.name) { return none }
    other = try delivery.parse(entry.name)
    if other.shop != upload.shop or other.number >= upload.number { return none }
    Earlier { folder, name: entry.name, delivery: other, stat: entry.stat }
  })
}

// A person may take a file away at any moment, and one that can't be read isn't known to match.
fn is_copy(home: Site, path: Str, other_path: Str) -> Bool {
  have_same_bytes(home.top.open(path), home.top.open(other_path)) catch e {
    if e.reason is :missing | :denied { false } else { fail e }
  }
}

// A file may be over the size limit, so it isn't read whole.
const piece_bytes = 65_536

fn have_same_bytes(file: io.File, other: io.File) -> Bool {
  size = file.size()
  if other.size() != size { return false }
  var at = 0
  while at < size {
    count = min(piece_bytes, size - at)
    piece = file.read_exact(at, count) else return false
    if other.read_exact(at, count) != piece { return false }
    at += count
  }

  true
}

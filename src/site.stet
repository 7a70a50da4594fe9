// The folder that the watcher keeps. A delivery only ever moves by a rename, so a power failure
// can't lose it. Shops write in this tree, so no link in it is followed.
import file_changes
import io
import json
import system
import ./delivery
import ./ledger { Ledger }
import ./sheet { Sheet, Unreadable }

pub type Site { pub readonly top: io.Folder }

pub data DamagedLedger { name: Text, why: Text }

pub fn Site.open(path: Path) -> Site { Site { top: io.Folder.open_or_create(path) } }

pub fn Site.open_to_read(path: Path) -> Site { Site { top: io.Folder.open_to_read(path) } }

// Someone may remove an empty folder at any time, so this is called often.
pub fn Site.make_folders(self) {
  for folder in ["inbox", "working", "held", "accept", "archive", "duplicates", "state"] {
    if not @top.exists(folder) { @top.make_folders(folder) }
  }
}

// Clears up after a run that was killed. The caller has to hold the lock.
pub fn Site.recover(self, path: Path) {
  @make_folders()
  @sync_folders()
  _ = file_changes.remove_temps(path) + file_changes.remove_temps("{path}/state")
}

// A move or a save that was cut off, or that failed, may be visible without being durable. Nothing
// may be built on it until it is.
pub fn Site.sync_folders(self) {
  stages: List<Text> = ["inbox", "held", "archive", "duplicates"]
  var folders: List<Text> = ["", "state", "working"] + stages + @accept_folders()
  for stage in stages { folders.append(@folders_in(stage)) }
  for folder in folders {
    // Nothing can have been moved to or from a folder that can't be opened.
    @top.sync(folder) catch io.Error { reason: :missing | :denied, .. } {}
  }
}

// Lists accept/ and all the folders below it.
pub fn Site.accept_folders(self) -> List<Text> {
  var folders = List<Text>(), unvisited: List<Text> = ["accept"]
  while unvisited.pop() is some(folder) {
    unvisited.append(@folders_in(folder))
    folders.push(folder)
  }

  folders
}

fn Site.folders_in(self, folder: Str) -> List<Text> {
  entries = @top.list(folder) catch io.Error { reason: :missing | :denied, .. } { [] }
  entries.filter(entry => entry.stat.kind is :folder).map(entry => "{folder}/{entry.name}")
}

// Lists a folder, which may be missing, without the files that are still being made.
pub fn Site.names(self, folder: Str) -> List<Text> {
  names = @top.list_names(folder) catch io.Error { reason: :missing, .. } { [] }
  names.filter(name => not delivery.is_temporary(name))
}

// Returns the highest number that each shop's files have, wherever they've been dragged. Shops
// choose the names in inbox/, so those don't count. A shop with an archive is listed even if that
// can't be read.
pub fn Site.highest_numbers(self) -> Map<Text, Int> {
  var highest = Map<Text, Int>(), unvisited: List<Text> = [""]
  while unvisited.pop() is some(folder) {
    {
      for name in @names(folder) {
        if delivery.number_in(name) is some((shop, number)) {
          highest[shop] = max(number, highest.get(shop) else 0)
          continue
        }

        path: Text = if folder == "" { name } else { "{folder}/{name}" }
        if path is not "inbox" | "state" and @top.stat(path)?.kind == :folder {
          unvisited.push(path)
          if folder == "archive" { _ = highest.get_or_insert(name, 0) }
        }
      }
    } catch io.Error { reason: :denied, .. } {}  // As lost+found is.
  }

  highest
}

// Moves a file into a folder. If the name is taken there, it gets a number after it.
pub fn Site.move(self, from: Str, folder: Str, name: Str) {
  require from.cut_last('/').0 != folder

  // No file is overwritten, and a name is only removed if its file has another.
  claim never uses files except [
    files.read,
    io.Folder.make_folders,
    io.Folder.rename_new,
    io.Folder.remove,
  ]
  claim before io.Folder.remove(_, removed) {
    removed == from and last Site.is_same_file(_, from) returned true
  }

  claim if succeeds {
    io.Folder.rename_new(_, from) returned _ or io.Folder.remove returned _
  }

  @top.make_folders(folder)
  var to = "{folder}/{name}", copies = 1
  while @top.stat(to) is not none {
    if @is_same_file(from, to) { return @top.remove(from) }
    copies += 1
    to = "{folder}/{name}.{copies}"
  }

  @top.rename_new(from, to)
}

// On some disks, a power failure during a move can leave the file with both of its names.
pub fn Site.is_same_file(self, path: Str, other_path: Str) -> Bool {
  @top.stat(path) is some(file)
    and @top.stat(other_path) is some(other)
    and file.is_same_file(other)
}

// A write changes this, and a move doesn't. On some disks a move does change the inode.
pub fn Site.version_of(self, path: Str) -> (Int, system.FileTime)? {
  @top.stat(path).map(file => (file.size, file.modified))
}

pub fn Site.read_sheet(self, path: Str, max_bytes: Size) -> Sheet {
  contents = @top.read(path, max_bytes) catch e {
    match e.reason {
      :too_large => fail Unreadable { why: "It's larger than --max-megabytes allows." }
      :denied => fail Unreadable { why: "The watcher has no permission to read it." }
      else => fail e
    }
  }

  sheet.parse(contents)
}

pub fn Site.load_ledgers(self) -> Map<Text, Ledger> {
  var ledgers = Map<Text, Ledger>()
  for name in @names("state") {
    shop = name.strip_suffix(".json") else continue
    saved = @top.read("state/{name}")
    ledgers[shop] = json.decode_saved<Ledger>(saved) catch e {
      fail DamagedLedger { name, why: "{e}" }
    }
  }

  ledgers
}

pub fn Site.save_ledger(self, shop: Str, ledger: Ledger) {
  claim before io.Folder.save(_, path, contents) {
    path == "state/{shop}.json" and contents == json.encode(ledger).bytes
  }

  claim if succeeds { io.Folder.save returned _ }

  @top.save("state/{shop}.json", json.encode(ledger))
}

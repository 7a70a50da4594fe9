// The folder that the watcher keeps. A delivery only ever moves by a rename, so it's in exactly one
// place even after a power failure. Shops write in this tree, so no link in it is followed.
import file_changes
import io
import json
import ./delivery
import ./ledger { Ledger }

pub type Site { pub readonly top: io.Folder }

pub data DamagedLedger { name: Text, why: Text }

pub fn Site.open(path: Path) -> Site { Site { top: io.Folder.open_or_create(path) } }

// Someone may remove an empty folder at any time, so this is called often.
pub fn Site.make_folders(self) {
  for folder in ["inbox", "working", "held", "accept", "archive", "state"] {
    if not @top.exists(folder) { @top.make_folders(folder) }
  }
}

// Clears up after a run that was killed. The caller has to hold the lock.
pub fn Site.recover(self, path: Path) {
  @make_folders()
  for folder in ["", "state"] { @top.sync(folder) }  // Its last save may not have been durable yet.
  _ = file_changes.remove_temps(path) + file_changes.remove_temps("{path}/state")
}

// Lists a folder, which may be missing, without the files that are still being made.
pub fn Site.names(self, folder: Str) -> List<Text> {
  names = @top.list_names(folder) catch io.Error { reason: :missing, .. } { [] }
  names.filter(name => not delivery.is_temporary(name))
}

// Moves a file into a folder. If the name is taken there, it gets a number after it.
pub fn Site.move(self, from: Str, folder: Str, name: Str) {
  @top.make_folders(folder)
  var to = "{folder}/{name}", copies = 1
  while @top.stat(to) is not none {
    copies += 1
    to = "{folder}/{name}.{copies}"
  }

  @top.rename_new(from, to)
}

pub fn Site.load_ledgers(self) -> Map<Text, Ledger> {
  var ledgers = Map<Text, Ledger>()
  for name in @names("state") {
    shop = name.strip_suffix(".json") else continue
    saved = @top.read("state/{name}")
    ledgers[shop] = json.decode_saved<Ledger>(saved) catch e {
      fail DamagedLedger { name, why: "{e}" }
    }
  }

  ledgers
}

pub fn Site.save_ledger(self, shop: Str, ledger: Ledger) {
  @top.save("state/{shop}.json", json.encode(ledger))
}

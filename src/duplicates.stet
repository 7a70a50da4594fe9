// Finds the delivery that an upload is a copy of. Sizes and fingerprints only narrow the search, so
// that years of files needn't be read again. It's their bytes that show two files to be the same.
part resends

import io
import json { Json }
import xxh
import ./delivery { Delivery }
import ./judge
import ./ledger { Ledger }
import ./overlap { Days }
import ./sheet { Unreadable }
import ./site { Site }

type Stage = archive | held

// A delivery's file, as it was when it was listed.
pub type Listed {
  pub readonly name: Text,
  delivery: Delivery,
  stage: Stage,
  stat: io.Stat,
  fingerprint: u64? = none,  // It isn't needed until an upload has the same size.
}
  claim delivery.parse(@name) == @delivery

fn Listed.path(self) -> Text { "{@stage.name}/{@delivery.shop}/{@name}" }

// A file that has been edited has another key, and so is read again.
fn Listed.key(self) -> Text { "{@path()} {@stat.size} {@stat.modified}" }

data Fingerprints { by_key: Map<Text, u64> = Map() }

Fingerprints is Json { is_saved = true }

// A shop's files in archive/ and held/. They're listed once for all the uploads that are waiting.
pub type Index {
  shop: Text,
  max_bytes: Size,
  files: List<Listed> = [],
  is_listed: Bool = false,
  has_unsaved: Bool = false,
  days: Map<Text, Days> = Map(),  // These are by path, so that many copies share one look.
}

pub fn Index.new(shop: Str, max_bytes: Size) -> Index { Index { shop, max_bytes } }

// Returns the delivery that this upload is a duplicate of. It's none if the upload is to be judged.
pub fn Index.find_original(
  edit self,
  home: Site,
  path: Str,
  upload: Delivery,
  shop: Ledger,
) -> Listed? {
  claim if succeeds and result is some(original) {
    last Index.find_match(_, _, path, upload) returned some(found)
      and identical(found, original)
      and last Index.is_resend(_, _, path, upload) returned false
      and last Index.may_be_last_word(_, _, upload) returned false
  }

  earlier = try @find_match(home, path, upload)
  if @is_resend(home, path, upload, earlier, shop) { return none }
  if @may_be_last_word(home, upload, earlier, shop) { return none }
  earlier
}

// Returns the latest of the shop's earlier deliveries that has the same bytes as this file.
fn Index.find_match(edit self, home: Site, path: Str, upload: Delivery) -> Listed? {
  // Whatever the listing and the fingerprints say, a match is the shop's own, is earlier, and has
  // just been compared with this very file.
  claim if succeeds and result is some(found) {
    found.delivery.shop == upload.shop
      and found.delivery.number < upload.number
      and last is_copy(_, path, other_path) returned true
      and other_path == "{found.stage.name}/{upload.shop}/{found.name}"
  }

  claim never uses files except [files.read]

  if not @is_listed { @list(home) }
  size = try home.top.stat(path)?.size
  if not @files.any(file => file.stat.size == size) { return none }
  wanted = try fingerprint_of(home, path)
  @take_fingerprints(home, size)
  candidates = @files.filter(file => file.fingerprint == wanted)
  for file in candidates.sorted_by(file => -file.delivery.number) {
    is_earlier = file.delivery.shop == upload.shop and file.delivery.number < upload.number
    if is_earlier and is_copy(home, path, file.path()) { return file }
  }

  none
}

// Adds an upload that has just been archived or held, since the next may be a copy of it.
pub fn Index.add(edit self, home: Site, name: Str) {
  for stage in Stage.all {
    stat = home.top.stat("{stage.name}/{@shop}/{name}") else continue
    if @as_delivery(stage, name, stat) is some(file) { @files.push(file) }
  }
}

fn Index.as_delivery(self, stage: Stage, name: Str, stat: io.Stat) -> Listed? {
  if stat.kind is not :file or delivery.is_temporary(name) { return none }
  named = try delivery.parse(name)
  if named.shop == @shop { Listed { name, delivery: named, stage, stat } } else { none }
}

fn Index.list(edit self, home: Site) {
  var files = List<Listed>()
  for stage in Stage.all {
    folder = "{stage.name}/{@shop}"
    entries = home.top.list(folder) catch io.Error { reason: :missing | :not_folder, .. } { [] }
    files.append(entries.filter_map(entry => @as_delivery(stage, entry.name, entry.stat)))
  }

  saved = @load(home)
  for edit file in files { file.fingerprint = saved.by_key.get(file.key()) }
  (@files, @is_listed) = (files, true)
}

fn Index.take_fingerprints(edit self, home: Site, size: Int) {
  for edit file in @files {
    if file.stat.size != size or file.fingerprint is not none { continue }
    file.fingerprint = fingerprint_of(home, file.path())
    @has_unsaved = true
  }
}

fn Index.saved_at(self) -> Text { "state/{@shop}.fingerprints" }

// They can be taken again, so it does no harm if they're lost or damaged.
fn Index.load(self, home: Site) -> Fingerprints {
  saved = home.top.read(@saved_at()) catch io.Error { reason: :missing, .. } { [] }
  json.decode_saved<Fingerprints>(saved) catch _ { Fingerprints {} }
}

pub fn Index.save(self, home: Site) {
  if not @has_unsaved { return }
  by_key = Map.of_pairs(@files.filter_map(file => (file.key(), try file.fingerprint)))
  home.top.save(@saved_at(), json.encode(Fingerprints { by_key }), durable: false)
}

fn fingerprint_of(home: Site, path: Str) -> u64? {
  var hash = xxh.Xxh64.new()
  (try open(home, path)).read_with(piece => hash.add(piece))
  hash.digest()
}

fn is_copy(home: Site, path: Str, other_path: Str) -> Bool {
  claim every contents: List<u8>, others: List<u8> {
    if succeeds
        and result
        and io.holds(home.top.name_of(path), contents)
        and io.holds(home.top.name_of(other_path), others) {
      contents == others
    }
  }

  file = open(home, path) else return false
  other = open(home, other_path) else return false
  have_same_bytes(file, other)
}

// A person may take a file away at any moment, and one that can't be read isn't known to match.
fn open(home: Site, path: Str) -> io.File? {
  home.top.open(path) catch io.Error { reason: :missing | :denied, .. } { none }
}

// A file may be over the size limit, so it isn't read whole.
const piece_bytes = 65_536

fn have_same_bytes(file: io.File, other: io.File) -> Bool {
  claim never uses files except [files.read]
  claim every contents: List<u8>, others: List<u8> {
    if succeeds and io.holds(file.name, contents) and io.holds(other.name, others) {
      result == (contents == others)
    }
  }

  size = file.size()
  if other.size() != size { return false }
  var at = 0
  while at < size {
    invariant 0 <= at <= size
    invariant every contents: List<u8>, others: List<u8> {
      if io.holds(file.name, contents) and io.holds(other.name, others) {
        contents.size == size and others.size == size and contents[..at] == others[..at]
      }
    }

    count = min(piece_bytes, size - at)
    piece = file.read_exact(at, count) else return false
    if other.read_exact(at, count) != piece { return false }
    at += count
  }

  true
}

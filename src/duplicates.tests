import system { FakeDisk }
import tasks
import ./helpers { date }

with Fs, Disk, FileInfo, FileControl = FakeDisk.new()

fn numbered(number: Int) -> Delivery {
  Delivery { shop: "cafe", number, arrived: date("2027-01-07") }
}

// Makes a folder whose archive has these files, numbered from 1.
fn archive_of(texts: [Text]) -> Site {
  home = Site.open("mall")
  home.make_folders()
  home.top.make_folders("archive/cafe")
  for at, text in texts {
    home.top.save("archive/cafe/{numbered(at + 1).file_name("a")}", text)
  }

  home
}

// Looks for an upload's match, as a new run would.
fn match_for(home: Site, text: Str, number: Int = 1000) -> Int? {
  home.top.save("working/upload", text)
  var index = Index.new("cafe", max_bytes: 1000)
  found = index.find_match(home, "working/upload", numbered(number))
  index.save(home)
  found?.delivery.number
}

test "the match is the latest of the earlier deliveries" {
  home = archive_of(["a", "b", "a", "a"])
  expect [5, 4, 3, 1].map(number => match_for(home, "a", number)) == [4, 3, 1, none]
}

test "a run doesn't read the files that an earlier one has, though they're all of one size" {
  home = archive_of(List.filled_by(200, at => at.zero_pad(4)))
  expect match_for(home, "none") is none and Disk.read_at_yielding.calls.size >= 200
  reads = Disk.read_at_yielding.calls.size
  expect match_for(home, "0007") == 8 and Disk.read_at_yielding.calls.size - reads < 20
}

test "a file that has been edited only matches what it has now" {
  home = archive_of(["old"])
  expect match_for(home, "old") == 1
  _ = tasks.sleep(1s)
  home.top.save("archive/cafe/{numbered(1).file_name("a")}", "new")
  expect match_for(home, "old") is none and match_for(home, "new") == 1
}

test "fingerprints that are damaged are taken again" {
  home = archive_of(["a", "b"])
  home.top.save("state/cafe.fingerprints", each("", "\{", "[1]"))
  expect match_for(home, "b") == 2
}

test "a fingerprint that's the same doesn't make a match" {
  start = "x".repeat(each(0, piece_bytes))
  texts = ["a", "b"].map(end => start + end)
  home = archive_of(texts)
  expect match_for(home, texts[0]) == 1
  saved = Index.new("cafe", max_bytes: 1000).load(home).by_key
  by_key = Map.of(saved.keys(), key => (key, xxh.xxh64(texts[0])))
  home.top.save("state/cafe.fingerprints", json.encode(Fingerprints { by_key }))
  expect by_key.size == 2 and match_for(home, texts[0]) == 1
}

// The copies that aren't duplicates. A resent day replaces the earlier figures, even if the shop
// goes back to a file that it has sent before.
part of duplicates

// Returns whether this copy of `earlier` puts back an amount that has been replaced.
fn Index.is_resend(
  self,
  home: Site,
  path: Str,
  upload: Delivery,
  earlier: Listed,
  shop: Ledger,
) -> Bool {
  number = earlier.delivery.number
  if shop.figures_of(number) is some(figures) { return shop.has_replaced(number, figures) }

  // A large file is slow to judge, and most copies come before any other file has gone in.
  if not shop.accepted.any(other => other > number) { return false }
  file = home.read_sheet(path, @max_bytes) catch Unreadable(_) { return false }

  // That's how a review would judge it, since a new upload has no format of its own.
  judge.judge(file, shop.without_suspects(), upload.arrived) is :fits(found)
    and shop.has_replaced(number, found.figures)
}

// While the match or a delivery since is held, the table can't show whether this copy puts back an
// amount. It may, if they share a day.
fn Index.may_be_last_word(
  edit self,
  home: Site,
  upload: Delivery,
  earlier: Listed,
  shop: Ledger,
) -> Bool {
  first = earlier.delivery.number
  for (number, path) in @between(home, first, upload.number) {
    if shop.accepted.has(first) and shop.accepted.has(number) { continue }
    days = @days_of(home, first, earlier.path(), shop)
    if overlap.may_share(days, @days_of(home, number, path, shop)) { return true }
  }

  false
}

// Returns the number and path of each of the shop's deliveries between these two. A held one still
// counts while it's waiting in accept/.
fn Index.between(self, home: Site, low: Int, high: Int) -> List<(Int, Text)> {
  var found = @files.filter_map(file => if low < file.delivery.number < high {
    (file.delivery.number, file.path())
  } else {
    none
  })

  for folder in home.accept_folders() {
    names = home.names(folder) catch io.Error { reason: :denied, .. } { continue }
    for name in names {
      named = delivery.parse(name) else continue
      if named.shop == @shop and low < named.number < high {
        found.push((named.number, "{folder}/{name}"))
      }
    }
  }

  found
}

fn Index.days_of(edit self, home: Site, number: Int, path: Str, shop: Ledger) -> Days {
  if not @days.has(path) { @days[path] = @find_days(home, number, path, shop) }
  @days[path]
}

fn Index.find_days(self, home: Site, number: Int, path: Str, shop: Ledger) -> Days {
  if shop.figures_of(number) is some(figures) {
    return Set.of(figures.keys().map(slot => slot.day))
  }

  file = home.read_sheet(path, @max_bytes) catch e {
    match e {
      Unreadable(_) => return none
      io.Error(failure) if failure.reason is :missing => return none  // It has just been dragged.
      io.Error(failure) => fail failure
    }
  }

  overlap.possible_days(file, shop.format)
}

// Takes uploads from inbox/, numbers them, and sets aside the duplicates among them.
part of intake

fn Intake.take_all_uploads(edit self) {
  for shop in @site.names("inbox") {
    if tasks.is_canceled() { return }
    if @behind.has(shop) { continue }
    @take_uploads(shop) catch e { @report(e) }
  }
}

fn Intake.take_uploads(edit self, shop: Str) {
  proved require not @behind.has(shop)

  folder = "inbox/{shop}"
  if not delivery.is_shop_name(shop) or @site.top.stat(folder)?.kind != :folder {
    return @complain("{folder} is ignored: it isn't a shop's folder")
  }

  var index = Index.new(shop, @max_bytes)
  for file in @files_in(folder).sorted_by(file => file.arrival) {
    name = file.name
    match @readiness("{folder}/{name}") {
      some(:ready) => @take_upload(shop, name, edit index)
      some(:wait(_)) => break  // It may well be complete, so later files mustn't overtake it.
      some(:still_open) => @complain("{folder}/{name} is still being written")
      none => {}
    }
  }

  index.save(@site)
}

fn Intake.take_upload(edit self, shop: Str, name: Str, edit index: Index) {
  proved require not @behind.has(shop)

  // Its number is higher than any before it, and is saved before the file is given it.
  claim before Intake.review_taken(_, _, upload) {
    upload.shop == shop and upload.number > (old self).ledger_of(shop).last_number
  }

  // It's also higher than that of any file that the shop had at the start.
  claim before Delivery.file_name(upload, _) {
    if (old @numbers_at_start).get(shop) is some(highest) { upload.number > highest }
  }

  claim before Delivery.file_name(upload, _) {
    last Site.save_ledger(_, shop, saved) returned _ and saved.last_number == upload.number
  }

  // It's looked at again after that save.
  claim before Delivery.file_name {
    after Site.save_ledger returned _ { Intake.readiness returned some(:ready) }
  }

  var numbered = @ledger_of(shop)
  number = numbered.issue_number()
  @save(shop, numbered)

  // The shop may have begun to send it again during that save. The number then goes unused.
  path = "inbox/{shop}/{name}"
  settled = @site.version_of(path)
  if @readiness(path) != :ready { return }
  upload = Delivery { shop, number, arrived: dates.day_in_dubai(Clock.now()) }
  new_name = upload.file_name(name)
  @site.move(path, "working", new_name)

  // It may even have begun just before the move.
  if @site.version_of("working/{new_name}") != settled {
    _ = @put_back.add(path)
    return @site.move("working/{new_name}", "inbox/{shop}", name)
  }

  @review_taken(new_name, upload, edit index)
}

fn Intake.resume_working(edit self) {
  for name in @site.names("working") {
    upload = @recognize(name) else continue
    if @behind.has(upload.shop) { continue }
    @resume(name, upload) catch e { @report(e) }
  }
}

fn Intake.resume(edit self, name: Str, upload: Delivery) {
  proved require not @behind.has(upload.shop)

  for uploaded_as in @site.names("inbox/{upload.shop}") {
    path = "inbox/{upload.shop}/{uploaded_as}"
    if @site.is_same_file(path, "working/{name}") { @site.top.remove(path) }
  }

  if @site.is_same_file("working/{name}", "duplicates/{upload.shop}/{name}") {
    return @site.top.remove("working/{name}")
  }

  var index = Index.new(upload.shop, @max_bytes)
  @review_taken(name, upload, edit index)
}

// A sender may have opened the file again just as it was taken. It's then left for a later pass.
fn Intake.review_taken(edit self, name: Str, upload: Delivery, edit index: Index) {
  proved require not @behind.has(upload.shop)

  // A file that's set aside isn't judged as well.
  claim before Intake.review { last Intake.set_aside(_, name, upload) returned false }

  if @site.top.is_open_for_writing("working/{name}") == true { return }
  if @set_aside(name, upload, edit index) { return }
  @review("working", name, upload)
  index.add(@site, name)
}

// Moves an upload to duplicates/ if it's a duplicate, and returns whether it was.
fn Intake.set_aside(self, name: Str, upload: Delivery, edit index: Index) -> Bool {
  // It only moves a file that's a duplicate, and never one that has gone in.
  claim before Site.move(_, from, to) {
    from == "working/{name}"
      and to == "duplicates/{upload.shop}"
      and last Index.find_original(_, _, from, upload) returned some(_)
      and not @is_accepted(upload)
  }

  // It writes no note, record or table.
  claim never uses files except [files.read, Site.move]
  claim if succeeds {
    if result { Site.move returned _ } else { Site.move never called }
  }

  // A pass that was cut off may have entered it or begun to hold it, which has to be finished.
  if @is_accepted(upload) or @site.top.exists("held/{upload.shop}/{upload.note_name()}") {
    return false
  }

  (path, folder) = ("working/{name}", "duplicates/{upload.shop}")
  earlier = index.find_original(@site, path, upload, @ledgers[upload.shop]) else return false
  @site.move(path, folder, name) catch io.Error { reason: :missing, .. } {
    @site.move(path, folder, name)  // Someone was emptying duplicates/, and removed the folder.
  }

  Log.line("duplicate {name} of {earlier.name}")
  true
}

// Catches up with the archived deliveries that a restored state/ doesn't have.
part of intake

fn Intake.catch_up(edit self, shop: Str) {
  // A shop stays behind until all that it missed has been dealt with.
  claim if fails { identical(@behind, old @behind) }
  claim if succeeds {
    Intake.judge_missed(_, shop) returned _
      or (last Intake.missed(_, shop) returned found and found.is_empty())
  }

  last_missed = @missed(shop).last()?.1.number
  @reserve_numbers(shop, max(@behind[shop], last_missed else 0))
  if last_missed is not none {
    @reopen(shop)  // The backup may have been made partway through an acceptance.
    @judge_missed(shop)
  }

  _ = @behind.swap_remove(shop)
}

// Lists the archived deliveries that the shop's record has lost, in order of number.
fn Intake.missed(self, shop: Str) -> List<(Text, Delivery)> {
  found = @site.names("archive/{shop}").filter_map(name => {
    upload = try delivery.parse(name)
    is_known = @is_accepted(upload) or @ledgers.get(shop)?.to_judge_again.has(upload.number) == true
    if upload.shop == shop and upload.number >= 1 and not is_known { (name, upload) } else { none }
  })

  found.sorted_by(((_, upload)) => upload.number)
}

fn Intake.judge_missed(edit self, shop: Str) {
  missed = @missed(shop)
  for (name, _) in missed {
    @complain("catching up with {name}, which state/ doesn't have")
  }

  for at, (name, upload) in missed {
    if @is_accepted(upload) { continue }  // It's a second copy.
    if not @examine(name, upload).doubts.is_empty() { return @hold_missed(missed[at..]) }
    @review("archive/{shop}", name, upload)
  }
}

// The first is moved last. If this is cut off, it's then still there to stop the others going in.
fn Intake.hold_missed(self, missed: [(Text, Delivery)]) {
  for at, (name, upload) in reverse missed {
    var reasons: List<Text> = [
      "It was in archive/, but state/ doesn't have it, as after a restore.",
    ]
    if at > 0 {
      reasons.push("It follows delivery {missed[0].1.number}, which was held too.")
    }

    found = @examine(name, upload)
    @hold("archive/{upload.shop}", name, upload, reasons + found.doubts, found.file)
  }
}

data Findings { doubts: List<Text>, file: Sheet? }

// Judges an archived file, and changes nothing.
fn Intake.examine(self, name: Str, upload: Delivery) -> Findings {
  file = @site.read_sheet("archive/{upload.shop}/{name}", @max_bytes) catch Unreadable(problem) {
    return Findings { doubts: [problem.why], file: none }
  }

  match @verdict_on(file, upload) {
    // A held file isn't accepted by being dragged into archive/.
    :fits(_) if @site.top.exists("held/{upload.shop}/{upload.note_name()}") => Findings {
      doubts: ["It already had a note in held/, so it may never have gone in."],
      file,
    }
    :fits(_) => Findings { doubts: [], file }
    :doubtful(doubts) => Findings { doubts, file }
  }
}

// The helpers for the tests in scenarios/, which has a file for each subject. They run the real
// main on a simulated machine, whose date is 1 March 2027.
import file_details
import io
import sim
import server/scenarios {
  main_host, power_loss, read_file, remove_file, run_command, wait, write_file,
}

pub fn with_mall(scene: fn()) { scenarios.run(main, autostart: false, scene) }

pub fn upload(path: Str, contents: [u8]) {
  write_file("mall/inbox/{path}", contents)
  wait(1s)
}

// Runs one pass, and returns its log.
pub fn once() -> Text {
  ran = run_command("once mall")
  expect ran.exit_code == 0
  ran.stderr
}

// The cafe uploads a file, which a pass deals with. Returns the log.
pub fn send_file(contents: [u8], name: Str = "again.csv") -> Text {
  upload("cafe/{name}", contents)
  once()
}

pub const net_and_gross = "Date,Net,Gross"
pub const with_tills = "Date,Till,Sales"
pub const with_times = "Date,Time,Sales"

pub fn send(lines: [Text], header: Str = "Date,Sales") {
  _ = send_file("{header}\n{lines.join("\n")}\n", "sales.csv")
}

pub fn below_accept(folders: Str) -> Text {
  if folders == "" { "accept" } else { "accept/{folders}" }
}

// Drags one of the cafe's held files into these folders below accept/, and runs a pass.
pub fn accept_held(number: Int, folders: Str = "") {
  drag("cafe", number, below_accept(folders))
  _ = once()
}

// Does the same with an archived file, and returns the log.
pub fn correct(number: Int, folders: Str) -> Text {
  drag("cafe", number, below_accept(folders), "archive")
  once()
}

// Moves a delivery as the operator would.
pub fn drag(shop: Str, number: Int, into: Str, stage: Str = "held") {
  from = path_of(stage, shop, number) else panic("{shop} has no delivery {number} in {stage}")
  name = from.cut_last('/').1 else panic("it's in a folder")
  main_host().run_function(() => {
    {
      mall = io.Folder.open_to_edit("mall")
      mall.make_folders(into)
      mall.rename(from, "{into}/{name}")
    } catch e {
      panic("{e}")
    }
  })

  wait(1s)
}

// Tries to accept a held file, and returns whether it's back in held/ with a note that says so.
pub fn comes_back(number: Int, folders: Str = "") -> Bool {
  accept_held(number, folders)
  numbers_in("held").has(number)
    and note_of("cafe", number).contains("It came back from {below_accept(folders)}/.")
}

pub fn reject(number: Int) {
  remove_file("mall/{path_of("held", "cafe", number) else panic("it's held")}")
  remove_file("mall/held/cafe/cafe~{number.zero_pad(6)}.why.txt")
}

pub fn empty_duplicates() {
  main_host().run_function(() => {
    io.remove_tree("mall/duplicates/cafe") catch e { panic("{e}") }
  })
}

pub fn set_mode(path: Path, mode: Int) {
  main_host().run_function(() => {
    file_details.chmod(path, mode) catch e { panic("{e}") }
  })
}

pub fn back_up() -> List<(Text, Text)> {
  files_in("state").map(name => (name, read_file("mall/state/{name}") else panic("it's listed")))
}

pub fn restore(backup: [(Text, Text)]) {
  main_host().run_function(() => {
    {
      mall = io.Folder.open_to_edit("mall")
      mall.remove_tree("state")
      for (name, contents) in backup {
        mall.make_folders("state")
        mall.save("state/{name}", contents)
      }
    } catch e {
      panic("{e}")
    }
  })
}

// The paths of the files below a folder.
pub fn files_in(folder: Str) -> List<Text> {
  paths = main_host().edit_disk(disk => disk.files.keys())
  paths.filter_map(path => path.strip_prefix("mall/{folder}/").map(rest => copy rest)).sorted()
}

pub fn path_of(stage: Str, shop: Str, number: Int) -> Text? {
  prefix = "{shop}/{shop}~{number.zero_pad(6)}~"
  files_in(stage).first_where(path => path.starts_with(prefix)).map(path => "{stage}/{path}")
}

pub fn numbers_in(stage: Str) -> List<Int> {
  paths = files_in(stage).filter(path => path.ends_with(".csv"))
  paths.filter_map(path => path.split('~').get(1)?.parse_digits(10))
}

// The contents of the deliveries below a folder.
pub fn deliveries_in(folder: Str) -> List<Text> {
  paths = files_in(folder).filter(path => path.ends_with(".csv") and not path.contains("/."))
  paths.map(path => read_file("mall/{folder}/{path}") else "").sorted()
}

pub fn note_of(shop: Str, number: Int) -> Text {
  read_file("mall/held/{shop}/{shop}~{number.zero_pad(6)}.why.txt") else "there's no note"
}

// The note lists just these folders below accept/.
pub fn offers(number: Int, folders: [Str]) -> Bool {
  note = note_of("cafe", number)
  note.lines().filter(line => line.starts_with("accept/")).join(" ")
    == folders.map(folder => "accept/{folder}/").join(" ")
}

// The table's rows, without its header.
pub fn rows() -> List<Text> {
  text = read_file("mall/sales.csv") else ""
  lines = text.lines().map(line => copy line)
  expect lines.first() == "shop,date,amount_fils,delivery"
  copy lines[1..]
}

// A failure can leave a number unused, so this drops the delivery column.
pub fn figures() -> List<Text> { rows().map(row => copy row.cut_last(',').0) }

pub fn amounts() -> List<Int> { rows().filter_map(row => row.split(',').get(2)?.to_int()) }

// The rows of tills.csv, without its header.
pub fn till_rows() -> List<Text> {
  lines = (read_file("mall/tills.csv") else "").lines().map(line => copy line)
  expect lines.first() == "shop,date,till,amount_fils,delivery"
  copy lines[1..]
}

// The numbers of the deliveries in the log's lines that have these words.
pub fn logged(log: Str, words: Str) -> List<Int> {
  lines = log.lines().filter(line => line.contains(words))
  lines.filter_map(line => line.split('~').get(1)?.parse_digits(10))
}

// The number of each duplicate in the log, and that of the delivery that it names.
pub fn duplicates_in(log: Str) -> List<(Int, Int)> {
  log.lines().filter(line => line.starts_with("duplicate ")).filter_map(line => {
    parts = line.split('~').list()
    (try parts[1].parse_digits(10), try parts[4].parse_digits(10))
  })
}

pub type Day = Int where 1 <= it <= 3

// Gives the cafe a profile: day-first, and about 1,000 dirhams a day.
pub fn open_cafe() {
  upload("cafe/sales.csv", "Date,Sales\n20/02/2027,1000.00\n")
  _ = once()
  drag("cafe", 1, "accept")
  _ = once()
}

pub const first_sales = "Date,Sales\n2027-01-01,8000.00\n"
pub const big_sales = "Date,Sales\n2027-01-02,90000.00\n"

pub fn accept_first_sales() {
  send(["2027-01-01,8000.00"])
  accept_held(1)
}

// The first of four files is accepted as fils by mistake, and the others follow it in.
pub fn mistake_unit() {
  for day in 1..=4 {
    upload("cafe/{day}.csv", "Date,Sales\n2027-01-0{day},100{day}\n")
  }

  _ = once()
  drag("cafe", 1, "accept/fils")
  _ = once()
  expect rows()[3] == "cafe,2027-01-04,1004,4"
}

pub fn rows_in_dirhams() -> List<Text> {
  [1, 2, 3, 4].map(day => "cafe,2027-01-0{day},100{day}00,{day}")
}

// Gross is chosen for Net by mistake, and two files follow it in.
pub fn mistake_column() {
  send(["2027-01-01,1000.00,1050.00"], net_and_gross)
  drag("cafe", 1, "accept/amount-column-3")
  send(["2027-01-02,2000.00,2100.00"], net_and_gross)
  send(["2027-01-01,,1155.00"], net_and_gross)
  expect rows() == ["cafe,2027-01-01,115500,3", "cafe,2027-01-02,210000,2"]
}

test "a copy of an archived file is set aside, and the table stays as it is" with scenarios {
  with_mall(() => {
    accept_first_sales()
    expect send_file(first_sales)
      == `duplicate "cafe~000002~2027-03-01~again.csv" of "cafe~000001~2027-03-01~sales.csv"` + "\n"
    send(["2027-01-02,8100.00"])
    expect duplicates_in(send_file(first_sales)) == [(4, 1)]
    expect rows() == ["cafe,2027-01-01,800000,1", "cafe,2027-01-02,810000,3"]
    expect numbers_in("duplicates") == [2, 4] and files_in("held").is_empty()
    expect read_file("mall/duplicates/cafe/cafe~000002~2027-03-01~again.csv") == first_sales
  })
}

test "three copies of a doubtful file get one note, and a duplicate can be accepted"
    with scenarios {
  with_mall(() => {
    accept_first_sales()
    for name in ["a", "b", "c"] { upload("cafe/{name}.csv", big_sales) }
    wait(5s)
    expect duplicates_in(once()) == [(3, 2), (4, 2)]
    expect numbers_in("held") == [2] and files_in("held").size == 2
    accept_held(2, "dirhams")
    expect rows()[1..] == ["cafe,2027-01-02,9000000,2"] and numbers_in("duplicates") == [3, 4]
    drag("cafe", 4, "accept/dirhams", "duplicates")
    _ = once()
    expect rows()[1..] == ["cafe,2027-01-02,9000000,4"] and numbers_in("archive") == [1, 2, 4]

    // One that needs an answer comes back to held/, as a held file would.
    drag("cafe", 3, "accept/month-first", "duplicates")
    _ = once()
    expect numbers_in("held") == [3] and note_of("cafe", 3).contains("It came back")
  })
}

test "a copy of a rejected file is held again" with scenarios {
  with_mall(() => {
    accept_first_sales()
    for _ in 2..=3 { _ = send_file(big_sales) }
    reject(2)
    _ = send_file(big_sales)
    expect numbers_in("duplicates") == [3] and numbers_in("held") == [4]
    expect note_of("cafe", 4).contains("AED 90,000.00")
  })
}

test "other line breaks, or another shop's file, don't make a duplicate" with scenarios {
  with_mall(() => {
    accept_first_sales()
    _ = send_file(first_sales.replace("\n", "\r\n"))
    write_file("mall/held/bakery/cafe~000000~2027-03-01~strayed.csv", first_sales)
    upload("bakery/sales.csv", first_sales)
    _ = once()
    expect rows() == ["cafe,2027-01-01,800000,2"] and files_in("duplicates").is_empty()
    expect note_of("bakery", 1).contains("no accepted file")
  })
}

test "a copy that puts back a replaced amount is a resend, and one that wouldn't isn't"
    with scenarios {
  with_mall(() => {
    accept_first_sales()
    send(["2027-01-01,8000.00", "2027-01-02,8100.00"])
    expect duplicates_in(send_file(first_sales)) == [(3, 1)]
    send(["2027-01-01,9000.00"])
    expect logged(send_file(first_sales), "converted") == [5]
    expect duplicates_in(send_file(first_sales)) == [(6, 5)]
    expect rows() == ["cafe,2027-01-01,800000,5", "cafe,2027-01-02,810000,2"]
  })
}

test "a copy that's a resend is held if it no longer fits, but only once" with scenarios {
  with_mall(() => {
    accept_first_sales()
    send(["2027-01-01,90000.00"])
    accept_held(2, "dirhams")
    expect logged(send_file(first_sales), "held") == [3]
    expect duplicates_in(send_file(first_sales)) == [(4, 3)]
    accept_held(3, "dirhams")
    expect rows() == ["cafe,2027-01-01,800000,3"]
  })
}

test "a copy of a held file is only judged if its day has been sent since" with scenarios {
  (since, outcome) = each(
    ("2027-01-02,8100.00", "held"),
    ("2027-01-03,39000.00\n2027-01-04,39000.00", "duplicate"),
    ("2027-01-02,39000.00\n2027-01-04,39000.00", "converted"),
  )

  with_mall(() => {
    accept_first_sales()
    _ = send_file(big_sales)
    send([since])
    expect logged(send_file(big_sales), outcome) == [4]
    expect rows().has("cafe,2027-01-02,9000000,4") == (outcome == "converted")
    expect numbers_in("held") == if outcome == "held" { [2, 4] } else { [2] }
  })
}

test "a file that's empty or over the size limit is compared to its last byte" with scenarios {
  with_mall(() => {
    for at, end in ["a", "b", "b", "a"] { upload("cafe/{at}.csv", "x".repeat(1_000_000) + end) }
    for name in ["d", "e"] { upload("cafe/{name}.csv", "") }
    wait(5s)
    expect duplicates_in(run_command("--max-megabytes 1 once mall").stderr) == [(3, 2), (6, 5)]
    expect numbers_in("held") == [1, 2, 4, 5]  // Nothing tells whether 2 has one of 4's days.
  })
}

test "a file that the watcher may not read isn't taken for a match" with scenarios {
  with_mall(() => {
    accept_first_sales()
    set_mode("mall/archive/cafe/cafe~000001~2027-03-01~sales.csv", 0)
    expect logged(send_file(first_sales), "converted") == [2]
  })
}

test "whatever fails as a copy is set aside, it ends in one place though its match is rejected"
    with scenarios {
  set_time_limit(120s)
  with_mall(() => {
    accept_first_sales()
    _ = send_file(big_sales)
    upload("cafe/again.csv", big_sales)
    wait(5s)
    simulate(() => { _ = run_command("once mall") })
    reject(2)
    _ = once()
    power_loss()
    expect deliveries_in("held") + deliveries_in("duplicates") == [big_sales]
    expect ["inbox", "working"].all(folder => files_in(folder).is_empty())
  })
}

test "whatever fails as a copy is judged, it ends in one place though its match comes back"
    with scenarios {
  set_time_limit(120s)
  (text, number, stage) = each((first_sales, 1, "archive"), (big_sales, 2, "held"))
  with_mall(() => {
    accept_first_sales()
    _ = send_file(big_sales)
    drag("cafe", number, "away/cafe", stage)
    upload("cafe/again.csv", text)
    wait(5s)
    simulate(() => { _ = run_command("once mall") })
    drag("cafe", number, "{stage}/cafe", "away")
    _ = once()
    power_loss()
    everything = ["archive", "held", "duplicates"].flat_map(folder => deliveries_in(folder))
    expect everything.sorted() == [first_sales, big_sales, text].map(sent => copy sent).sorted()
    expect ["inbox", "working"].all(folder => files_in(folder).is_empty())
    for aside in numbers_in("duplicates") {
      expect rows() == ["cafe,2027-01-01,800000,1"] and note_of("cafe", aside) == "there's no note"
    }
  })
}

test "whenever in a pass duplicates/ is emptied or a match is rejected, nothing is left waiting"
    with scenarios {
  set_time_limit(120s)
  (operation, is_rejected) = (each(1..=200), each(false, true))
  with_mall(() => {
    for _ in 1..=2 { _ = send_file(big_sales) }
    upload("cafe/again.csv", big_sales)
    wait(5s)
    (ran, done) = sim.pause_at_file_operation(
      operation,
      1m,
      () => run_command("once mall"),
      _ => if is_rejected { reject(1) } else { empty_duplicates() },
    )

    if operation == 200 { expect done is none }  // So no operation was left out.
    if done is none { return }
    expect ran.exit_code == 0
    expect ["inbox", "working"].all(folder => files_in(folder).is_empty())
    if is_rejected {
      expect numbers_in("duplicates") + numbers_in("held") == [2, 3]
    } else {
      expect numbers_in("duplicates") is [] | [3] and numbers_in("held") == [1]
    }
  })
}

// The first two always fit, and the last never does.
table Amount | cell: Str {
  low        | "8000.00"
  high       | "9000.00"
  blank      | ""
}

type Turn = send(Day, Amount) | reject(pick: u8) | empty | pass
type Turns = List<Turn> where it.size <= 12

// The rules for duplicates, for a shop whose first file has been accepted.
data Shelves {
  kept: Map<Int, (Day, Amount)>,  // These are in archive/ or held/.
  latest: Map<Day, (Amount, Int)>,
  aside: List<Int> = [],
  unlogged: List<(Int, Int)> = [],
  last_number: Int = 1,
}

fn Shelves.receive(edit self, day: Day, amount: Amount) {
  @last_number += 1
  earlier = @kept.keys().filter(number => @kept[number] == (day, amount)).max()
  if earlier is some(number)
      and (amount is :blank or @latest[day].0 == amount)
      and not @kept.any(
        (other, sent) => other > number and sent.0 == day and (amount is :blank or sent.1 is :blank)
      ) {
    @aside.push(@last_number)
    @unlogged.push((@last_number, number))
    return
  }

  @kept[@last_number] = (day, amount)
  if amount is not :blank { @latest[day] = (amount, @last_number) }
}

fn Shelves.numbers(self, is_held: Bool) -> List<Int> {
  @kept.keys().filter(number => (@kept[number].1 is :blank) == is_held).sorted()
}

test "however files are repeated, each day has the amount that was sent last, and copies are set aside" (
  turns: Turns,
) with scenarios {
  set_time_limit(120s)
  with_mall(() => {
    accept_first_sales()
    var model = Shelves { kept: Map(), latest: Map() }
    model.kept[1] = (1, :low)
    model.latest[1] = (:low, 1)
    for at, turn in turns + [:pass] {
      if turn is :send(day, amount) {
        upload("cafe/{at}.csv", "Date,Sales\n2027-01-0{day},{amount.cell}\n")
        model.receive(day, amount)
        continue
      }

      expect duplicates_in(once()) == replace(edit model.unlogged, [])
      expect rows()
        == model.latest
          .map((day, row) => "cafe,2027-01-0{day},{row.0.cell.replace(".", "")},{row.1}")
          .sorted()
      held = model.numbers(is_held: true)
      expect numbers_in("held") == held and files_in("held").size == 2 * held.size
      expect numbers_in("archive") == model.numbers(is_held: false)
      expect numbers_in("duplicates") == model.aside
      if turn is :reject(pick) and not held.is_empty() {
        number = held[Int(pick) % held.size]
        reject(number)
        _ = model.kept.swap_remove(number)
      } else if turn is :empty {
        empty_duplicates()
        model.aside.clear()
      }
    }
  })
}

test "a new shop's copy is its last word, unless the file in between is for another day"
    with scenarios {
  is_same_day = each(true, false)
  with_mall(() => {
    _ = send_file(first_sales)
    send(["2027-01-0{if is_same_day { 1 } else { 2 }},9000.00"])
    _ = send_file(first_sales)
    expect numbers_in(if is_same_day { "held" } else { "duplicates" }).has(3)
    accept_held(1)
    expect rows()[0] == "cafe,2027-01-01,800000,{if is_same_day { 3 } else { 1 }}"
  })
}

test "a held file doesn't overwrite a day that a copy has sent again" with scenarios {
  with_mall(() => {
    accept_first_sales()
    send(["2027-01-01,80000.00"])
    expect logged(send_file(first_sales), "converted") == [3]
    expect duplicates_in(send_file(first_sales)) == [(4, 3)]
    accept_held(2, "dirhams")
    expect rows() == ["cafe,2027-01-01,800000,3"]
  })
}

test "a copy of a held file is held too, if its day has gone in since" with scenarios {
  with_mall(() => {
    accept_first_sales()
    for dirhams in [50_000, 9000, 50_000] { send(["2027-01-02,{dirhams}.00"]) }
    expect numbers_in("held") == [2, 4] and note_of("cafe", 4).contains("AED 50,000.00")
    accept_held(4, "dirhams")
    expect rows()[1..] == ["cafe,2027-01-02,5000000,4"]
  })
}

// These all give a figure for the same day, each in a way that the others' profile would hold.
table Version | header: Str  | row: Str           | dirhams: Int {
  plain       | "Date,Sales" | "0D/01/2027 20:00" | 8000
  big         | "Date,Sales" | "0D/01/2027 20:00" | 90_000
  late        | "Day,Sales"  | "0N/01/2027 00:40" | 9000
}

type Step = send(is_next_day: Bool, Version) | drag(pick: u8) | pass
type Steps = List<Step> where it.size <= 4

// `steps` may leave an upload and a dragged file waiting together.
fn expect_last_word(steps: [Step]) {
  folders = "day-first/dirhams/day-ends-6"
  var last_word = Map<Int, Text>()
  for at, step in steps + [:pass] {
    match step {
      :send(is_next_day, version) => {
        day = if is_next_day { 3 } else { 2 }
        date = version.row.replace("D", "{day}").replace("N", "{day + 1}")
        upload("cafe/{at}.csv", "{version.header}\n{date},{version.dirhams}.50\n")
        last_word[day] = "cafe,2027-01-0{day},{version.dirhams}50"
      }
      :drag(pick) => {
        held = numbers_in("held")
        if not held.is_empty() {
          drag("cafe", held[Int(pick) % held.size], below_accept(folders))
        }
      }
      :pass => _ = once()
    }
  }

  while numbers_in("held").last() is some(number) { accept_held(number, folders) }
  expect figures() == last_word.values().sorted()
}

test "whatever was held or repeated, each day ends with the amount that was sent last" (
  first: Version,
  between: (Steps, Steps),
  after: Steps,
) with scenarios {
  set_time_limit(120s)
  second = Version.all[(Int(first) + 1) % Version.all.size]
  var steps: List<Step> = [:send(false, first), :pass]
  steps += between.0 + [:send(false, second)] + between.1 + [:send(false, first)] + after
  with_mall(() => expect_last_word(steps))
}

test "a copy is the last word while the file in between is waiting in accept/" with scenarios {
  with_mall(() => expect_last_word([
    :send(false, :plain),
    :send(false, :big),
    :pass,
    :send(false, :plain),
    :drag(1),
  ]))
}

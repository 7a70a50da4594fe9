// The helpers for the tests in scenarios/, which has a file for each subject. They run the real
// main on a simulated machine, whose date is 1 March 2027.
import file_details
import io
import server/scenarios { main_host, read_file, remove_file, run_command, wait, write_file }

pub fn with_mall(scene: fn()) { scenarios.run(main, autostart: false, scene) }

pub fn upload(path: Str, contents: [u8]) {
  write_file("mall/inbox/{path}", contents)
  wait(1s)
}

// Runs one pass, and returns its log.
pub fn once() -> Text {
  ran = run_command("once mall")
  expect ran.exit_code == 0
  ran.stderr
}

// The cafe uploads a file, which a pass deals with. Returns the log.
pub fn send_file(contents: [u8], name: Str = "again.csv") -> Text {
  upload("cafe/{name}", contents)
  once()
}

pub const net_and_gross = "Date,Net,Gross"
pub const with_tills = "Date,Till,Sales"
pub const with_times = "Date,Time,Sales"

pub fn send(lines: [Text], header: Str = "Date,Sales") {
  _ = send_file("{header}\n{lines.join("\n")}\n", "sales.csv")
}

pub fn below_accept(folders: Str) -> Text {
  if folders == "" { "accept" } else { "accept/{folders}" }
}

// Drags one of the cafe's held files into these folders below accept/, and runs a pass.
pub fn accept_held(number: Int, folders: Str = "") {
  drag("cafe", number, below_accept(folders))
  _ = once()
}

// Does the same with an archived file, and returns the log.
pub fn correct(number: Int, folders: Str) -> Text {
  drag("cafe", number, below_accept(folders), "archive")
  once()
}

// Moves a delivery as the operator would.
pub fn drag(shop: Str, number: Int, into: Str, stage: Str = "held") {
  from = path_of(stage, shop, number) else panic("{shop} has no delivery {number} in {stage}")
  name = from.cut_last('/').1 else panic("it's in a folder")
  main_host().run_function(() => {
    {
      mall = io.Folder.open_to_edit("mall")
      mall.make_folders(into)
      mall.rename(from, "{into}/{name}")
    } catch e {
      panic("{e}")
    }
  })

  wait(1s)
}

// Tries to accept a held file, and returns whether it's back in held/ with a note that says so.
pub fn comes_back(number: Int, folders: Str = "") -> Bool {
  accept_held(number, folders)
  numbers_in("held").has(number)
    and note_of("cafe", number).contains("It came back from {below_accept(folders)}/.")
}

pub fn reject(number: Int) {
  remove_file("mall/{path_of("held", "cafe", number) else panic("it's held")}")
  remove_file("mall/held/cafe/cafe~{number.zero_pad(6)}.why.txt")
}

pub fn empty_duplicates() {
  main_host().run_function(() => {
    io.remove_tree("mall/duplicates/cafe") catch e { panic("{e}") }
  })
}

pub fn set_mode(path: Path, mode: Int) {
  main_host().run_function(() => {
    file_details.chmod(path, mode) catch e { panic("{e}") }
  })
}

pub fn back_up() -> List<(Text, Text)> {
  files_in("state").map(name => (name, read_file("mall/state/{name}") else panic("it's listed")))
}

pub fn restore(backup: [(Text, Text)]) {
  main_host().run_function(() => {
    {
      mall = io.Folder.open_to_edit("mall")
      mall.remove_tree("state")
      for (name, contents) in backup {
        mall.make_folders("state")
        mall.save("state/{name}", contents)
      }
    } catch e {
      panic("{e}")
    }
  })
}

// The paths of the files below a folder.
pub fn files_in(folder: Str) -> List<Text> {
  paths = main_host().edit_disk(disk => disk.files.keys())
  paths.filter_map(path => path.strip_prefix("mall/{folder}/").map(rest => copy rest)).sorted()
}

pub fn path_of(stage: Str, shop: Str, number: Int) -> Text? {
  prefix = "{shop}/{shop}~{number.zero_pad(6)}~"
  files_in(stage).first_where(path => path.starts_with(prefix)).map(path => "{stage}/{path}")
}

pub fn numbers_in(stage: Str) -> List<Int> {
  paths = files_in(stage).filter(path => path.ends_with(".csv"))
  paths.filter_map(path => path.split('~').get(1)?.parse_digits(10))
}

// The contents of the deliveries below a folder.
pub fn deliveries_in(folder: Str) -> List<Text> {
  paths = files_in(folder).filter(path => path.ends_with(".csv") and not path.contains("/."))
  paths.map(path => read_file("mall/{folder}/{path}") else "").sorted()
}

pub fn note_of(shop: Str, number: Int) -> Text {
  read_file("mall/held/{shop}/{shop}~{number.zero_pad(6)}.why.txt") else "there's no note"
}

// The note lists just these folders below accept/.
pub fn offers(number: Int, folders: [Str]) -> Bool {
  note = note_of("cafe", number)
  note.lines().filter(line => line.starts_with("accept/")).join(" ")
    == folders.map(folder => "accept/{folder}/").join(" ")
}

// The table's rows, without its header.
pub fn rows() -> List<Text> {
  text = read_file("mall/sales.csv") else ""
  lines = text.lines().map(line => copy line)
  expect lines.first() == "shop,date,amount_fils,delivery"
  copy lines[1..]
}

// A failure can leave a number unused, so this drops the delivery column.
pub fn figures() -> List<Text> { rows().map(row => copy row.cut_last(',').0) }

pub fn amounts() -> List<Int> { rows().filter_map(row => row.split(',').get(2)?.to_int()) }

// The rows of tills.csv, without its header.
pub fn till_rows() -> List<Text> {
  lines = (read_file("mall/tills.csv") else "").lines().map(line => copy line)
  expect lines.first() == "shop,date,till,amount_fils,delivery"
  copy lines[1..]
}

// The numbers of the deliveries in the log's lines that have these words.
pub fn logged(log: Str, words: Str) -> List<Int> {
  lines = log.lines().filter(line => line.contains(words))
  lines.filter_map(line => line.split('~').get(1)?.parse_digits(10))
}

// The number of each duplicate in the log, and that of the delivery that it names.
pub fn duplicates_in(log: Str) -> List<(Int, Int)> {
  log.lines().filter(line => line.starts_with("duplicate ")).filter_map(line => {
    parts = line.split('~').list()
    (try parts[1].parse_digits(10), try parts[4].parse_digits(10))
  })
}

pub type Day = Int where 1 <= it <= 3

// Gives the cafe a profile: day-first, and about 1,000 dirhams a day.
pub fn open_cafe() {
  upload("cafe/sales.csv", "Date,Sales\n20/02/2027,1000.00\n")
  _ = once()
  drag("cafe", 1, "accept")
  _ = once()
}

pub const first_sales = "Date,Sales\n2027-01-01,8000.00\n"
pub const big_sales = "Date,Sales\n2027-01-02,90000.00\n"

pub fn accept_first_sales() {
  send(["2027-01-01,8000.00"])
  accept_held(1)
}

// The first of four files is accepted as fils by mistake, and the others follow it in.
pub fn mistake_unit() {
  for day in 1..=4 {
    upload("cafe/{day}.csv", "Date,Sales\n2027-01-0{day},100{day}\n")
  }

  _ = once()
  drag("cafe", 1, "accept/fils")
  _ = once()
  expect rows()[3] == "cafe,2027-01-04,1004,4"
}

pub fn rows_in_dirhams() -> List<Text> {
  [1, 2, 3, 4].map(day => "cafe,2027-01-0{day},100{day}00,{day}")
}

// Gross is chosen for Net by mistake, and two files follow it in.
pub fn mistake_column() {
  send(["2027-01-01,1000.00,1050.00"], net_and_gross)
  drag("cafe", 1, "accept/amount-column-3")
  send(["2027-01-02,2000.00,2100.00"], net_and_gross)
  send(["2027-01-01,,1155.00"], net_and_gross)
  expect rows() == ["cafe,2027-01-01,115500,3", "cafe,2027-01-02,210000,2"]
}

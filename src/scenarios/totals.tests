// Rows that say "Total".
import server/scenarios
import ../main {
  accept_held, amounts, comes_back, drag, note_of, offers, once, path_of, rows, send, send_file,
  with_mall,
}

const with_items = "Date,Item,Amount"

// Gives the cafe a profile: a row for each item, and about 8,000 dirhams a day.
fn accept_first_items() {
  send(["2027-01-01,Tea,8000.00"], with_items)
  accept_held(1)
}

// Sends a day that has a row for each item. Unless the amounts are given, the third is the total.
fn send_arabic_day(
  day: Int,
  items: [List<u8>],
  dirhams: [Int] = [5000, 3000, 8000],
  header: [u8] = "Date,Item,Sales",
) {
  var contents = concat([header, "\n"])
  for at, item in items {
    contents.append(concat(["2027-01-0{day},", item, ",{dirhams[at]}.00\n"]))
  }

  _ = send_file(contents)
}

// قهوة and شاي, and then المجموع and الإجمالي, in Windows-1256.
const items_in_1256: List<List<u8>> = [[0xde, 0xe5, 0xe6, 0xc9], [0xd4, 0xc7, 0xed]]

const totals_in_1256: List<List<u8>> = [
  [0xc7, 0xe1, 0xe3, 0xcc, 0xe3, 0xe6, 0xda],
  [0xc7, 0xe1, 0xc5, 0xcc, 0xe3, 0xc7, 0xe1, 0xed],
]

// التاريخ, الصنف and المبيعات, in Windows-1256.
const names_in_1256: List<List<u8>> = [
  [0xc7, 0xe1, 0xca, 0xc7, 0xd1, 0xed, 0xce],
  [0xc7, 0xe1, 0xd5, 0xe4, 0xdd],
  [0xc7, 0xe1, 0xe3, 0xc8, 0xed, 0xda, 0xc7, 0xca],
]

test "a register's total row isn't added to its day" with scenarios {
  label = each("Total Sales", "Daily Total", "Sub-total", "TOTAL AED", "Total for the day:")
  with_mall(() => {
    accept_first_items()
    send(
      ["2027-01-03,Tea,5000.00", "2027-01-03,Cake,3000.00", "2027-01-03,{label},8000.00"],
      with_items,
    )
    expect rows()[1..] == ["cafe,2027-01-03,800000,2"]
  })
}

test "a first file's note leaves out its total row" with scenarios {
  with_mall(() => {
    send(
      ["2027-01-03,Tea,5000.00", "2027-01-03,Cake,3000.00", "2027-01-03,Total Sales,8000.00"],
      with_items,
    )
    expect note_of("cafe", 1).contains("2027-01-03  AED 8,000.00")
  })
}

test "a total row that's wrong or among the sales is held, and can't be accepted" with scenarios {
  with_mall(() => {
    accept_first_items()
    send(
      ["2027-01-03,Tea,5000.00", "2027-01-03,Cake,3000.00", "2027-01-03,Total Sales,7999.00"],
      with_items,
    )
    send(
      ["2027-01-03,Tea,5000.00", "2027-01-03,Total Sales,8000.00", "2027-01-03,Cake,3000.00"],
      with_items,
    )
    for number in [2, 3] {
      expect note_of("cafe", number).contains("It can't be accepted")
      drag("cafe", number, "accept")
      _ = once()
      expect path_of("held", "cafe", number) is not none and rows().size == 1
    }
  })
}

test "a product called Total is a sale, and so is a total that stands alone" with scenarios {
  with_mall(() => {
    accept_first_items()
    send(
      ["2027-01-03,Tea,5000.00", "2027-01-03,Cake,3000.00", "2027-01-03,Colgate Total 75ml,20.00"],
      with_items,
    )
    send(["2027-01-04,Total Sales,7500.00"], with_items)
    expect rows()[1..] == ["cafe,2027-01-03,802000,2", "cafe,2027-01-04,750000,3"]
  })
}

test "totals that are listed after all their sub-totals are held, and can't be accepted"
    with scenarios {
  header = "Date,Item,Sales"
  totals: List<Text> = ["2027-01-02,Total,8400.00", "2027-01-03,Total,6300.00"]
  with_mall(() => {
    send(["2027-01-01,Total,8400.00"], header)
    accept_held(1)
    send(["2027-01-02,Sub-total,8000.00", "2027-01-03,Sub-total,6000.00"] + totals, header)
    expect amounts() == [840_000] and comes_back(2) and offers(2, [])
    send(totals, header)
    expect amounts() == [840_000, 840_000, 630_000]
  })
}

test "an Arabic total isn't added to its day in Windows-1256, or below a name that's cut short"
    with scenarios {
  with_mall(() => {
    var items = ["قهوة", "شاي", "المجموع"].map(item => copy item.bytes)
    send_arabic_day(1, items)
    accept_held(1)
    send_arabic_day(2, items_in_1256 + [totals_in_1256[0]])
    _ = items[0].pop()
    send_arabic_day(3, items)
    expect amounts() == [800_000, 800_000, 800_000]
  })
}

test "a first file in Windows-1256 is accepted without its total" with scenarios {
  with_mall(() => {
    send_arabic_day(2, items_in_1256 + [totals_in_1256[1]])
    accept_held(1)
    expect rows() == ["cafe,2027-01-02,800000,1"]
  })
}

test "a total in Windows-1256 may have a colon, has to be the sum, and is a sale if it's alone"
    with scenarios {
  (header, coffee, total) = (names_in_1256.join(","), items_in_1256[0], totals_in_1256[0])
  with_mall(() => {
    send_arabic_day(1, items_in_1256 + [concat([total, ":"])], header: header)
    accept_held(1)
    send_arabic_day(2, [coffee, total], [5000, 4000], header)
    expect note_of("cafe", 2).contains("isn't the sum of the rows")
    send_arabic_day(3, [total], [4000], header)
    expect rows() == ["cafe,2027-01-01,800000,1", "cafe,2027-01-03,400000,3"]
  })
}

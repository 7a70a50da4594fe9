// What a column's name says about currencies other than the dirham.

// These are ISO 4217's, but for those that are likelier to be words, such as ALL, TOP and SVC.
const codes = """
  afn amd ang aoa ars aud awg azn bam bbd bdt bgn bhd bif bmd bnd bob brl bsd btn bwp byn bzd cad
  cdf chf clp cny cop crc cve czk djf dkk dop dzd egp ern etb eur fjd fkp gbp ghs gip gmd gnf gtq
  gyd hkd hnl htg huf idr ils inr iqd irr isk jmd jod jpy kes kgs khr kmf kpw krw kwd kyd kzt lak
  lbp lkr lrd lsl lyd mad mdl mga mkd mmk mnt mru mur mvr mwk mxn myr mzn nad ngn nio nok npr nzd
  omr pab pgk php pkr pln pyg qar ron rsd rub rwf sar sbd scr sdg sek sgd shp sle sos srd ssp stn
  syp szl thb tjs tmt tnd try ttd twd tzs uah ugx usd uyu uzs ves vnd vuv wst xaf xcd xof xpf
  yer zar zmw zwg
  """

const names: List<Text> = [
  "dinar", "dollar", "euro", "pound", "rial", "riyal", "rupee", "yen", "yuan",
]

// U+0080 is the euro sign of a Windows code page, read as Latin-1.
const signs: List<Text> = ["$", "€", "\u{80}", "£", "¥", "₹"]

const column_words: List<Text> = ["currency", "ccy", "currencycode", "العملة"]

const letters = ascii_set_where(byte => byte is 'a'..='z')

pub fn names_another(column: Str) -> Bool {
  words_in(column).any(
    word => (word.size == 3 and codes.contains(word))
      or names.has(word.trim_suffix("s"))
      or signs.has(word.trim_chars(letters))
  )
}

// A column such as Payment Currency isn't one, since the amount beside it may still be in dirhams.
pub fn is_currency_column(column: Str) -> Bool {
  words_in(column).filter(word => word is not "code" | "iso") is [word] and column_words.has(word)
}

// Splits a name such as Sales_US$ or CurrencyCode into lower-case words.
fn words_in(column: Str) -> List<Text> {
  var spaced = "", previous = ' '
  for char in column.chars {
    if previous is 'a'..='z' and char is 'A'..='Z' { spaced.add(" ") }
    is_in_word = char is 'a'..='z' | 'A'..='Z' | '$' or Int(char) >= 128
    spaced.push_char(if is_in_word { char.lower_ascii() } else { ' ' })
    previous = char
  }

  spaced.words().map(word => copy word)
}

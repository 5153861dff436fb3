// The words and lines that an alert quotes.
import /src/reveals { find }
import ./helpers { Mark, dump_of, found, revealed }

// What's quoted, with | between the quotes.
fn quoted(dark: Str, shown: Str) -> Text { revealed(dark, shown).join("|") }

table Piece | text: Str {
  words     | "the city paid for it "
  name      | "Ann "
  bar       | "██ "
  exemption | "(b)(6) "
  prefix    | "A██ "
  suffix    | "██n "
  stop      | ". "
  sign      | "$ "
  blank     | "\n\n"
}

const whole_words = """
  $40,500.25 -$2,700 ($9,000) -(740) US$35 +4.75% .75 >60 ~30 48€ 3:47 3/14/2019 1,270-2,800 6'3 12' 27°C
  5-year CR-19-0042 mid-$400s 2019's 401(k) Inc.'s U.S.-based AT&T ann.roe@city.gov O’Neil-Ruiz
  """

// The word stands for the *.
table Setting | text: Str {
  spaces      | "a * b"
  commas      | "a,*,b"
  columns     | "2019\t\t*\t7"
  colon       | "a:* b"
  quoted      | "a “*” b"
  opening     | "a (* b) c"
  closing     | "a (b *) c"
  dashes      | "a—*—b"
  hyphens     | "a -- * -- b"
  bullet      | "a\n- * b"
  quote_marks | "a\n> *\n> b"
  ellipsis    | "a … *… b"
}

test "an alert quotes the whole of each word that a blackout touches" {
  (dark, shown, words) = each(
    ("A██ ██e", "Ann Roe", "Ann Roe"),
    ("A██ R██", "Ann Lee Roe", "Ann Lee|Roe"),
    ("██ R██", "Ann Roe", "Ann|Roe"),
    ("██'s ██", "Roe's car", "Roe's|car"),
    ("R█b█rt█", "Roberta", "Roberta"),
    ("$4█,000", "$40,000", "$40,000"),
    ("1,██0", "1,500", "1,500"),
    ("mid-20██", "mid-2019", "mid-2019"),
    ("20(b)(6)'s", "2019's", "2019's"),
    ("3:3(b)(6)", "3:30", "3:30"),
    ("20██-era", "2019-era", "2019-era"),
    ("(██19)", "(2019)", "(2019)"),
    ("20██—then", "2019—then", "2019"),
    ("██-\nowned", "Acme-owned", "Acme-owned"),
    ("██'s", "ROE’S", "ROE’S"),
    ("██-owned", "Acme-ovvncd", "Acme-ovvncd"),
    ("Robin██", "Rob inson", "Rob inson"),
  )
  expect revealed(dark, shown).join("|") == words
}

test "a blackout that stands for whole tokens is quoted with the rest of its word" {
  (dark, shown, words) = each(
    ("$██,000", "$40,000", "$40,000"),
    ("$40,███", "$40,500", "$40,500"),
    ("$████", "$2,500", "$2,500"),
    ("██-year", "5-year", "5-year"),
    ("CR-████", "CR-19-0042", "CR-19-0042"),
    ("XXX-XX-6789", "123-45-6789", "123-45-6789"),
    ("12(██)(6)", "12(b)(6)", "12(b)(6)"),
    ("██-owned", "Acme owned", "Acme"),
    ("██'s", "Acme Inc.'s", "Acme Inc.'s"),
    ("██'s", "Ann ██'s", "Ann ██'s"),
  )
  expect revealed(dark, shown) == [words]
}

test "brackets are quoted if they're around just an amount" {
  expect revealed("a fee ($████)", "a fee ($40,000)") == ["($40,000)"]
  expect revealed("(████ percent) of (████)", "(34 percent) of (Acme)") == ["34", "Acme"]
}

test quoted {
  "$██,██ ██", "$40,500 each"      => "$40,500 each"
  "█,5█,█", "2,500,000"            => "2,500,000"
  "a,2019,██,b", "a,2019,500,b"    => "500"
  "a,5█,2019", "a,50,2019"         => "50"
  "(██)", "(5-year)"               => "5-year"
  "(██)", "(3/14/2019)"            => "3/14/2019"
  "(USD ██)", "(USD 5)"            => "(USD 5)"
  "[$██]", "[$5]"                  => "[$5]"
  "██ ok", "Ann (the mayor) ok"    => "Ann (the mayor)"
  "██ ok", "Ann <ann@city.gov> ok" => "Ann <ann@city.gov>"
  "<██>", "<ann@city.gov>"         => "ann@city.gov"
  "██", "-(740) net"               => "-(740) net"
  "██", "(202) 555-0100"           => "(202) 555-0100"
  "██ go", "Never, go"             => "Never"
  "x ██", "x != 7"                 => "!= 7"
  "Ann/██", "Ann/Bob"              => "Bob"
  "██–10", "5–10"                  => "5–10"
}

test "a blackout is filled in any column, and a row with its sum in another isn't a copy" {
  columns = each(",,", ",,,", "\t\t")
  (dark, shown) = each(
    ("██", "500"),
    ("██", "Ann"),
    ("██0", "500"),
    ("5██", "500"),
    ("$██", "$500"),
    ("-██", "-500"),
    ("+██", "+500"),
    ("<██", "<500"),
    ("(██)", "(500)"),
    ("██,000", "5,000"),
  )
  expect revealed("repair{columns}{dark}", "repair{columns}{shown}") == [shown]
  expect revealed("██ repair{columns}500", "road repair,500") == []
}

test "an alert cites every line of the word that it quotes" {
  expect found(["The city signed a ██-year lease.", "> The city signed a 5-\n> year lease."])
    == ["0:1 1:1-2 5- year?"]
}

test "revealed words are really in the cited lines" (left: List<Piece>, right: List<Piece>) {
  texts = [left, right].map(pieces => pieces.map(piece => piece.text).join(""))
  for one in find(dump_of([texts[0], texts[1]])) {
    place = one.shown.place
    lines = texts[place.document].lines()[place.lines.first - 1..place.lines.last]
    cited = lines.join(" ").words().list().join(" ")
    expect one.words.size > 0 and one.words.all(words => cited.contains(words))
  }
}

test "an amount is revealed, whatever its sign, its currency and its blackout" (mark: Mark) {
  // The second of each pair is what's quoted. A bracket has no partner here.
  signs = [("(", ""), ("( ", ""), ("- ", ""), ("—", ""), ("-(", "")]
  for (sign, quoted) in signs + ["", "-", "> ", "<", "~", ">-"].map(sign => (sign, sign)) {
    for currency in ["$", "$ ", "€", "US$", "USD "] {
      amount = "a fee {sign}{currency}"
      words: List<Text> = ["{quoted}{currency}40,000"]
      expect (amount, revealed("{amount}{mark.text}", "{amount}40,000")) == (amount, words)
      expect (amount, revealed("{amount}{mark.text},000", "{amount}40,000")) == (amount, words)
      expect (amount, revealed("{amount}{mark.text}", "{amount}██")) == (amount, [])
    }
  }
}

test "whatever is hidden of a word or a number, an alert quotes all of it and no more" (
  setting: Setting,
) {
  for word in whole_words.words() {
    chars = word.char_list().map(char => "{char}")
    solid = List
      .filled_by(chars.size, at => at)
      .filter(at => chars[at][0].is_letter() or chars[at][0].is_digit())
    for from in solid {
      for last in solid.filter(at => at >= from) {
        dark = setting.text.replace("*", chars[..from].join("") + "██" + chars[last + 1..].join(""))
        alerts = revealed(dark, setting.text.replace("*", word))

        // Punctuation before a sign has a token only if digits follow, so some of these don't
        // alert.
        if alerts.is_empty() and setting is not :spaces { continue }
        expect (dark, alerts.join("|")) == (dark, copy word)
      }
    }
  }
}

test "an alert doesn't quote a mail program's separator" {
  story = "We met at the dock.\n\n*\n\nThen we all went home."
  shown = story.replace("*", "See this\n-----Original Message-----\nHe lied")
  expect found([story.replace("*", "██"), shown]) == ["0:3 1:3-5 See this He lied"]
}

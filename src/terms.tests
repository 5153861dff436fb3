fn are_same(pair: Str) -> Bool {
  (left, some(right)) = pair.cut('/') else panic("a pair has a slash")
  word_term(left) == word_term(right)
}

test "a misread word is the word" {
  pairs = """
    committee/cornmittee approved/appr0ved APPROVED/APPR0VED will/wi11 later/1ater the/tbe the/tlie
    budget/budgct would/woulcl with/vvith you/yon It/lt I/l I/| office/oﬃce The/THE to/t0
    can't/can’t not/n0t million/rnillion well-known/wellknown café/cafe\u{301} in/ln
    """
  expect pairs.words().filter(pair => not are_same(pair)) == []
  expect word_term("con-\n  tract") == word_term("contract")
}

test "different words stay different" {
  pairs = """
    hired/fired now/not he/be Hill/Bill case/ease dose/close modem/modern fail/fall month/mouth
    employer/employee contract/contact legal/illegal typical/atypical can/can't we'll/well
    nuclear/unclear Smith/Smyth Don/Elon feel/fed
    """
  expect pairs.words().filter(pair => are_same(pair)) == []
}

test "a number is only ever itself" {
  pairs = """
    100/1OO 10/IO 1/I 5/S 15/51 B1/H1 A1/AI 5mg/Smg 10am/1Oam 5mW/5MW XL/XI II/III L/I
    million/billion fifteen/fifty 10²/102 ½/¼ 15mins/ISmins v10/vio
    """
  expect pairs.words().filter(pair => are_same(pair)) == []
}

fn roman(number: Int) -> Text {
  values = [1000, 900, 500, 400, 100, 90, 50, 40, 10, 9, 5, 4, 1]
  var numeral = "", left = number
  for at, letters in "M CM D CD C XC L XL X IX V IV I".words().list() {
    numeral.add(letters.repeat(left / values[at]))
    left %= values[at]
  }

  numeral
}

test "no two Roman numerals are one term, except that l is a misread I" {
  numerals = List.filled_by(3999, at => roman(at + 1))
  expect Set.of(numerals.map(numeral => word_term(numeral))).size == 3999
  expect Set.of(numerals.map(numeral => word_term(numeral.lower_ascii()))).size == 3998
  expect are_same(each("l/i", "CC/Cc", "MIX/mix", "CL/cl"))
}

test "numbers and negations are recognized" {
  for word in "7 2019 3rd Q3 IV ½ ٣ Ten rnillion".words() { expect word_term(word).kind == :number }
  for word in "NOT n0 ncver won’t didn't without".words() {
    expect word_term(word).kind == :negation
  }
}

test "no two listed words have one shape" {
  expect (negations.size, number_words.size) == (13, 46)
  for shape, _ in negations { expect not number_words.has(shape) }
}

test "words with different digits in one place differ" {
  (before, after) = each(("", ""), ("Room", ""), ("", "years"), ("case", "b"))
  left = each("0", "1", "5", "7", "10", "11", "15", "50", "101")
  right = each("0", "1", "5", "7", "10", "11", "15", "50", "101")
  expect are_same("{before}{left}{after}/{before}{right}{after}") == (left == right)
}

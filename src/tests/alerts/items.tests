// Blackouts in numbered lists.
import /src/reveals { find }
import ./helpers { Cover, dump_of, found, numbered_words }

// Either copy may lack the period that ends an item.
data Item { cover: Cover, stops: [Bool; 2] }
type Items = List<Item> where it.size <= 12

fn numbered_list(items: [Text], gap: Str) -> Text {
  var text = "The council met on Tuesday.{gap}"
  for at, item in items { text.add("{at + 1}. {item}{gap}") }
  "{text}{items.size + 1}. The bridge is put off."
}

test "numbered items that end in a blackout are each revealed" {
  list =
    "1. The paving contract goes to *\n2. The sewer contract goes to @\n3. The bridge is put off."
  (dark, shown) = (
    list.replace("*", "████").replace("@", "████"),
    list.replace("*", "Acme.").replace("@", "Beta."),
  )
  expect found([dark, shown]) == ["0:1-2 1:1 Acme", "0:2-3 1:2 Beta"]
}

test "five items that are withheld whole are each revealed" {
  list = "The council met on Tuesday.\n1. *\n2. *\n3. *\n4. *\n5. *\n6. The bridge is put off."
  items: List<Text> = ["Buy 2 trucks", "Fire Roe", "Pay Acme", "Sell the dock", "Close the pool"]
  var shown = copy list
  for item in items { shown = shown.replace_first("*", "{item}.") }
  expect find(dump_of([list.replace("*", "████"), shown])).flat_map(one => copy one.words) == items
}

test "however a list's items are hidden, a clear copy's alerts quote just what was" (items: Items) {
  gap = each("\n", "\r\n  ", "\n\n")
  var darks = List<Text>(), clears = List<Text>(), secrets = List<Text>()
  for at, item in items {
    stops = item.stops.map(has_stop => if has_stop { "." } else { "" })
    (text, words) = item.cover.of_sentence(20 + at)
    darks.push(text + stops[0])
    clears.push(Cover.nothing.of_sentence(20 + at).0 + stops[1])
    secrets.append(words)
  }

  alerts = find(dump_of([numbered_list(darks, gap), numbered_list(clears, gap)]))
  expect numbered_words(alerts.flat_map(one => copy one.words)) == secrets
}

test "a withheld list of any length is revealed by its copy, and not by its numbers alone" {
  (count, gap) = (each(1, 2, 5, 12, 40), each("\n", " "))
  dark = numbered_list(List.filled(count, "██"), gap)
  shown = numbered_list(List.filled_by(count, at => "Pay firm{20 + at}. Be quick."), "\n")
  expect find(dump_of([dark, shown])).flat_map(one => copy one.words)
    == List.filled_by(count, at => "Pay firm{20 + at}. Be quick")
  expect found([dark, shown.replace("council", "club").replace("bridge", "picnic")]) == []
}

test "items that have the same words are told apart by their numbers" {
  dark = numbered_list(List.filled(4, "The money was paid to ██"), "\n")
  stop = each("", ".")
  shown = numbered_list(List.filled_by(4, at => "The money was paid to firm{20 + at}{stop}"), "\n")
  expect find(dump_of([dark, shown])).flat_map(one => copy one.words)
    == List.filled_by(4, at => "firm{20 + at}")
}

test "a blackout may be followed by nothing but an item's number" {
  paid = "the city paid for it"
  texts = [
    "{paid}\n\n██. > \n2. \n\n\n██\n1. ",
    "II.\n\n██. > ██ {paid}\n██\n1. ",
    "{paid}\n\n██. > ██ {paid}\n██\n1. ",
  ]
  expect found([texts[0], texts[1], texts[2]]).all(alert => alert.contains(paid))
}

test "an item is revealed by a quote of just that item" {
  dark = "1. The paving contract goes to ██\n2. The sewer contract goes to ██\n3. That is all."
  expect found([dark, "> 1. The paving contract goes to Acme."]) == ["0:1-2 1:1 Acme?"]
  expect found([dark, "> 2. The sewer contract goes to Beta."]) == ["0:2-3 1:1 Beta?"]
}

test "a number that doesn't begin an item has to match" {
  expect found([
    "The mayor will sign it on ██\n12. So he says.",
    "The mayor will sign it on May 13.",
  ]) == []
  expect found(["Men were paid by ██ on Friday.", "50 men were paid by Acme on Friday."]) == []
}

import /tests/direct { item_at }

fn spelled(edge: Edge, before: Margin, after: Margin) -> Text {
  extension = Extension { edge, length: 4, before, after }
  letters = List.filled_by(20, at => match extension.source(at - 8) {
    :item(k) => ["a", "b", "c", "d"][k]
    :level => "v"
    :zero => "0"
  })

  letters.join("")
}

test "each rule extends four items as README.md shows, with zeros beyond the margins" {
  expect spelled(:zero, 2, 2) == "00000000abcd00000000"
  expect spelled(:nearest, 2, 2) == "000000aaabcddd000000"
  expect spelled(:mirror, 2, 2) == "000000baabcddc000000"
  expect spelled(:wrap, 2, 2) == "000000cdabcdab000000"
  expect spelled(:fill, 2, 2) == "000000vvabcdvv000000"
}

test "each pattern goes on, in margins that are longer than the signal" {
  expect spelled(:nearest, 8, 7) == "aaaaaaaaabcdddddddd0"
  expect spelled(:mirror, 8, 7) == "abcddcbaabcddcbaabc0"
  expect spelled(:wrap, 7, 8) == "0bcdabcdabcdabcdabcd"
  expect spelled(:fill, 7, 8) == "0vvvvvvvabcdvvvvvvvv"
}

test "the items at each position, and the most copies of one, are those of the plain version" {
  edge = each(Edge.all)
  for length in 1..=6 {
    for taps in 1..=30 {
      for anchor in 0..taps {
        extension = Extension(edge, length, taps, anchor)
        var copies = List.filled(length, 0)
        for position in anchor - (taps - 1)..length + anchor {
          found = item_at(edge, length, position)
          expect extension.source(position) == found
          if found is :item(index) { copies[index] += 1 }
        }

        expect copies.max() == Int(extension.most_copies())
      }
    }
  }
}

// How a list of piece numbers is written, as in "3 17-20".

// `numbers` is in rising order.
pub fn format(numbers: [Int]) -> Text {
  var words = List<Text>(), start = 0
  for at, number in numbers {
    if numbers.get(at + 1) != number + 1 {
      words.push(if at == start { "{number}" } else { "{numbers[start]}-{number}" })
      start = at + 1
    }
  }

  words.join(" ")
}

expect format([]) == ""
expect format([0, 2, 3, 5, 6, 7, 9]) == "0 2-3 5-7 9"

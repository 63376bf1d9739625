// How a list of piece numbers is written, as in "3 17-20".

// `numbers` is in rising order.
pub fn format(numbers: [Int]) -> Text {
  var words = List<Text>(), start = 0
  for at, number in numbers {
    if numbers.get(at + 1) != number + 1 {
      words.push(if at == start { "{number}" } else { "{numbers[start]}-{number}" })
      start = at + 1
    }
  }

  words.join(" ")
}

expect format([]) == ""
expect format([0, 2, 3, 5, 6, 7, 9]) == "0 2-3 5-7 9"

pub data Range { first: Int, last: Int }

// Returns none unless each word names some of a file's pieces.
pub fn parse(list: Str, piece_count: Int) -> List<Range>? {
  var ranges = List<Range>()
  for word in list.words() {
    (start, end) = word.cut('-')
    first = try start.to_int()
    last = try (end else start).to_int()
    if not (0 <= first <= last < piece_count) { return none }
    ranges.push(Range { first, last })
  }

  ranges
}

expect parse("0\n2-9 ", 10) == [Range { first: 0, last: 0 }, Range { first: 2, last: 9 }]
expect parse(each("10", "3-2", "-1", "1-", "1-2-3", "1,2", "ok"), 10) is none

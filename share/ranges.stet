// How a list of piece numbers is written, as in "3 17-20".

part proofs/ranges

pub data Range { first: Int, last: Int }

pub fn Range.has(self, number: Int) -> Bool { @first <= number <= @last }

// ## What a list means
// A word is one number, or the first and last with a hyphen between them. Anything else counts as
// -1, which is no piece's number.

pub spec fn first_in(word: [u8]) -> Int { parsed_int(word.cut('-').0) else -1 }

pub spec fn last_in(word: [u8]) -> Int { parsed_int(word.cut('-').1 else word) else -1 }

pub spec fn is_list(list: [u8], piece_count: Int) -> Bool {
  every word in list.word_list() { 0 <= first_in(word) <= last_in(word) < piece_count }
}

pub spec fn names(list: [u8], number: Int) -> Bool {
  any word in list.word_list() { first_in(word) <= number <= last_in(word) }
}

// ## Writing and reading one

// `numbers` is in rising order.
pub fn format_line(numbers: [Int]) -> Text {
  proved require every number in numbers { number >= 0 }
  proved require every at in 1..numbers.size { numbers[at - 1] < numbers[at] }
  claim result.ends_with("\n")
  claim every number: Int { names(result, number) == numbers.has(number) }
  claim every piece_count: Int {
    if every number in numbers { number < piece_count } { is_list(result, piece_count) }
  }

  runs = runs_in(numbers)
  words = runs.map(run => run.word())
  proof joined_words_split(words)
  prove every at, run in runs {
    first_in(words[at]) == run.first and last_in(words[at]) == run.last
  }

  proof lists_join(words.join(" "), '\n', [])
  words.join(" ") + "\n"
}

expect format_line([]) == "\n"
expect format_line([0, 2, 3, 5, 6, 7, 9]) == "0 2-3 5-7 9\n"

fn runs_in(numbers: [Int]) -> List<Range> {
  claim every run in result {
    run.first <= run.last and numbers.has(run.first) and numbers.has(run.last)
  }

  claim every number: Int { result.any(run => run.has(number)) == numbers.has(number) }

  var runs = List<Range>()
  for at, number in numbers {
    // The runs hold just the numbers so far.
    invariant every other: Int { runs.any(run => run.has(other)) == numbers[..at].has(other) }

    if runs.last() is some(run) and run.last + 1 == number {
      runs[runs.size - 1].last = number
    } else {
      runs.push(Range { first: number, last: number })
    }
  }

  runs
}

fn Range.word(self) -> Text {
  claim if 0 <= @first <= @last {
    is_word(result) and first_in(result) == @first and last_in(result) == @last
  }

  if @first == @last { "{@first}" } else { "{@first}-{@last}" }
}

// Returns none unless each word names some of a file's pieces.
pub fn parse(list: Str, piece_count: Int) -> List<Range>? {
  claim (result is not none) == is_list(list, piece_count)
  claim if result is some(ranges) {
    every range in ranges { 0 <= range.first <= range.last < piece_count }
  }

  claim if result is some(ranges) {
    every number: Int {
      ranges.any(range => range.has(number)) == names(list, number)
    }
  }

  var ranges = List<Range>()
  words = list.words().list()
  for at, word in words {
    invariant ranges.size == at
    invariant every done, range in ranges {
      range.first == first_in(words[done])
        and range.last == last_in(words[done])
        and 0 <= range.first <= range.last < piece_count
    }

    (start, end) = word.cut('-')
    first = try start.to_int()
    last = try (end else start).to_int()
    if not (0 <= first <= last < piece_count) { return none }
    ranges.push(Range { first, last })
  }

  ranges
}

expect parse("0\n2-9 ", 10) == [Range { first: 0, last: 0 }, Range { first: 2, last: 9 }]
expect parse(each("10", "3-2", "-1", "1-", "1-2-3", "1,2", "ok"), 10) is none

// Says of each piece whether it's in a range. However they overlap, no piece is marked twice.
pub fn mark(ranges: [Range], piece_count: Size) -> List<Bool> {
  proved require every range in ranges { 0 <= range.first <= range.last < piece_count }
  claim result.size == piece_count
  claim every number, is_marked in result { is_marked == ranges.any(range => range.has(number)) }

  in_order = ranges.sorted_by(range => range.first)
  var marks = List.filled(piece_count, false), done = 0
  for at, range in in_order {
    invariant every number, is_marked in marks {
      is_marked == in_order[..at].any(earlier => earlier.has(number))
    }

    // What a later range has before `done` is marked already.
    invariant 0 <= done <= piece_count and every later in in_order[at..] {
      every number in later.first..done { marks[number] }
    }

    for number in max(done, range.first)..range.last + 1 { marks[number] = true }
    done = max(done, range.last + 1)
  }

  marks
}

// An operator may pass the sender several lines at once, with any white space between them.
pub proof fn lists_join(head: [u8], space: u8, tail: [u8]) {
  require space.is_space()
  claim every number: Int {
    names(head + [space] + tail, number) == (names(head, number) or names(tail, number))
  }

  claim every piece_count: Int {
    is_list(head + [space] + tail, piece_count)
      == (is_list(head, piece_count) and is_list(tail, piece_count))
  }
}

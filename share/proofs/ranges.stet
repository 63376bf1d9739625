// Why words that are joined by spaces split into the same words again.
part of ranges

spec fn is_word(word: [u8]) -> Bool {
  word.size > 0 and every byte in word { not byte.is_space() }
}

proof fn words_join(head: [u8], space: u8, tail: [u8]) {
  require space.is_space()
  decreases head.size
  claim (head + [space] + tail).word_list() == head.word_list() + tail.word_list()

  whole = head + [space] + tail
  start = head.word_start(0)
  if start == head.size {
    skip = head.size + 1
    prove whole.word_start(0) == skip + tail.word_start(0)
    if tail.word_start(0) < tail.size {
      end = tail.word_end(tail.word_start(0) + 1)
      prove whole.word_end(whole.word_start(0) + 1) == skip + end
      prove whole[skip + end..] == tail[end..]
      prove whole[whole.word_start(0)..skip + end] == tail[tail.word_start(0)..end]
    }
  } else {
    end = head.word_end(start + 1)
    prove whole.word_start(0) == start
    prove whole.word_end(start + 1) == end
    prove whole[end..] == head[end..] + [space] + tail
    prove whole[start..end] == head[start..end]
    words_join(head[end..], space, tail)
  }
}

proof fn joined_words_split(words: [[u8]]) {
  require every word in words { is_word(word) }
  claim words.join(" ").word_list() == words

  if words.last() is some(last) {
    earlier = words[..words.size - 1]
    prove last.word_start(0) == 0 and last.word_end(1) == last.size
    prove last.word_list() == [last]
    joined_words_split(earlier)
    words_join(earlier.join(" "), ' ', last)
  }
}

// Why words that are joined by spaces split into the same words again.
part of ranges

spec fn is_word(word: [u8]) -> Bool {
  word.size > 0 and every byte in word { not byte.is_space() }
}

proof fn joined_words_split(words: [[u8]]) {
  require every word in words { is_word(word) }
  claim words.join(" ").word_list() == words

  if words.size > 0 { joined_words_split(words[..words.size - 1]) }
}

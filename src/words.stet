// Tells a whole word from the end of a longer one.
import unicode

// Whether `text` ends with `word`, in any case, and not just with the end of a longer word.
pub fn ends_with_word(text: Str, word: Str) -> Bool {
  text.last_bytes(word.size).equals_no_case_ascii(word)
    and not ends_with_letter(text[..text.size - word.size])
}

// Only letters that have a case count, since scripts such as Chinese put no spaces between words.
pub fn ends_with_letter(text: Str) -> Bool {
  text.last_bytes(4).chars.last() is some(last) and unicode.is_lower(unicode.lower_char(last))
}

// Irons out spacing that nobody meant, and that could pass for part of a letter's layout.
import unicode

// The same words on one line, with a plain space between each and the next.
pub fn tidy(text: Str) -> Text {
  claim not result.bytes.has('\n')

  // `unicode.words` drops line breaks but doesn't claim to, so the proof rests on `replace`.
  unicode.words(text).join(" ").replace("\n", " ")
}

expect tidy(" a\r\n\tb\u{2028}c\u{85}d\u{a0} e ") == "a b c d e"

// The same lines, each of them tidied, without the blank ones.
pub fn tidy_lines(text: Str) -> Text {
  unicode
    .split_where(text, c => c is '\n' | '\r')
    .map(line => tidy(line))
    .filter(line => not line.is_empty())
    .join("\n")
}

expect tidy_lines("\n a  b\r\n\u{a0}\n\tc\rd\n") == "a b\nc\nd"

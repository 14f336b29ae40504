// Why text that's put together from lines or words comes apart into the same ones.
part of letters

proof fn line_is_added(text: [u8], line: [u8]) {
  require text.size > 0, text[text.size - 1] == '\n', not line.has('\n')
  claim (text + line + "\n").parts('\n')
    == text.parts('\n')[..text.parts('\n').size - 1] + [line, ""]
}

proof fn gap_parts_words(left: [u8], spaces: [u8], right: [u8]) {
  require spaces.size > 0, every byte in spaces { byte == ' ' }
  decreases spaces.size
  claim words_in(left + spaces + right) == words_in(left) + words_in(right)

  rest = spaces[1..] + right
  parts_join(left, ' ', rest)
  if spaces.size > 1 { gap_parts_words([], spaces[1..], right) }
}

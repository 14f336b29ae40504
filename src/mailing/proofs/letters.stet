// Why text that's put together from lines comes apart into the same ones.
part of letters

proof fn line_is_added(text: [u8], line: [u8]) {
  require text.size > 0, text[text.size - 1] == '\n', not line.has('\n')
  claim (text + line + "\n").parts('\n')
    == text.parts('\n')[..text.parts('\n').size - 1] + [line, ""]
}

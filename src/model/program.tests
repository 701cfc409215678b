// The program that the model is writing.

// `line` is the number of the line that's being written.
pub data Program { text: Text = "", line: Int = 1 }

pub fn Program.write(edit self, words: Str) { @text += "{words} " }

pub fn Program.end_line(edit self, last_words: Str = "") {
  @text += "{last_words}\n"
  @line += 1
}

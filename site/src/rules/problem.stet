// Why a text can't be read as an alignment, and what to tell the person who pasted it.

pub type Problem =
  | too_few(count: Int)
  | no_letters(name: Text)
  | text_before_name(line_number: Int)
  | no_name(line_number: Int)
  | name_or_dna(word: Text, line_number: Int)
  | odd_block(block_number: Int)
  | repeated_name(name: Text, block_number: Int)
  | not_dna(character: Char, line_number: Int)
  | uneven(name: Text, width: Int, usual_width: Int)

pub fn Problem.message(self) -> Text {
  match self {
    :too_few(0) => "There are no sequences here."
    :too_few(_) => "There's only one sequence here, and an alignment needs at least two."
    :no_letters(name) => "“{name}” has a name but no sequence."
    :text_before_name(line_number) =>
      "Line {line_number} comes before the first name. In FASTA, a name begins with “>”."
    :no_name(line_number) => "Line {line_number} starts with DNA, where a row's name should be."
    :name_or_dna(word, line_number) =>
      "Line {line_number} has “{word}”, which could be a name or DNA. "
        + "Write “{word}_” for a name, or remove the space after it for DNA."
    :odd_block(block_number) =>
      "Block {block_number} doesn't have the first block's rows, in their order. Was it all copied?"
    :repeated_name(name, block_number) => "Block {block_number} repeats “{name}”, but not all the rows in their order. Was it all copied?"
    :not_dna(character, line_number) =>
      "Line {line_number} has “{character}”, which isn't a DNA letter or a dash.{hint(character)}"
    :uneven(name, width, usual_width) =>
      "“{name}” has {width.with_noun("column", "columns")}, where others have "
        + "{usual_width.with_commas()}. Aligned rows are all one length, counting their dashes."
  }
}

table hint(character: Char) -> Str {
  '–' or '—'                             => " A word processor may have changed your dashes."
  '.'                                    => " Programs use dots for different things, so export the letters in full."
  'E' or 'F' or 'I' or 'L' or 'P' or 'Q' => " Is this a protein?"
  else                                   => ""
}

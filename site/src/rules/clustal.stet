// Reads the lines that follow Clustal's header.
import ./joining { have_same_names, is_interleaved, is_joined, joined }
import ./named_rows { are_blocks_of, named_blocks }
import ./paste { Line }
import ./pasted_row { Entry }
import ./problem { Problem }

pub spec fn is_reading_of(found: [Entry], lines: [Line]) -> Bool {
  any pieces: List<List<Entry>> {
    are_blocks_of(pieces, lines.map(without_notes))
      and is_interleaved(pieces)
      and is_joined(found, pieces)
  }
}

// Each block has to continue all the rows, or a part of one could be taken for a row of its own.
pub fn entries(lines: [Line]) -> List<Entry> {
  claim if succeeds { is_reading_of(result, lines) }

  pieces = named_blocks(lines.map(without_notes))
  for index, block in pieces {
    if not have_same_names(block, pieces[0]) { fail Problem.odd_block(index + 1) }
  }

  joined(pieces)
}

// Clustal puts a line of stars under each block, and may end a row with a running count.
fn without_notes(line: Line) -> Line {
  spec dropped = line.text.bytes[min(result.text.size, line.text.size)..]
  claim line.text == result.text + dropped
  claim (every byte in dropped { byte is '*' | ':' | '.' | ' ' })
    or (dropped[0] == ' ' and parsed_int(dropped[1..]) is not none)

  if line.text.bytes.all(byte => byte is '*' | ':' | '.' | ' ') { return Line { ..line, text: "" } }
  (rest, last_word) = line.text.cut_last(' ')
  if last_word?.to_int() is none { line } else { Line { ..line, text: rest } }
}

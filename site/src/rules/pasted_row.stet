// A row as it was pasted, before it's known to be aligned with the others.
import ./guessing { symbols_allowed }
import ./problem { Problem }

pub data Entry { name: Text, symbols: List<u8> = [] }

// What was pasted, in capitals and without its spaces.
pub spec fn symbols_of(text: [u8]) -> [u8] {
  text.filter(byte => byte != ' ').map(byte => byte.upper_ascii())
}

pub fn symbols_in(text: Str, line_number: Int) -> List<u8> {
  claim succeeds == every byte in text.bytes { byte == ' ' or symbols_allowed.has(byte) }
  claim if succeeds { result == symbols_of(text) }

  var symbols = List<u8>()
  for character in text.chars {
    spec done = text.bytes[..text.size - _rest.size]

    invariant text == done + _rest and symbols == done.filter(byte => byte != ' ')
    invariant every byte in done { byte == ' ' or symbols_allowed.has(byte) }

    if character == ' ' { continue }
    if u8.of(Int(character)) is some(byte) and symbols_allowed.has(byte) {
      symbols.push(byte)
    } else {
      fail Problem.not_dna(character, line_number)
    }
  }

  symbols.upper_ascii()
}

// What one row has in one column, and when two of those count as different.

// A `gap` is a dash between two of a row's letters, so the plant really lacks something there.
// Dashes before its first letter or after its last are `unread`: the sequencing didn't get that
// far, and they say nothing about the plant.
pub type Cell = a | c | g | t | gap | unknown | unread

// RNA's U stands for T. Every other letter is unknown, even one such as R that narrows the choice.
pub table of_letter(letter: u8) -> Cell {
  'A'        => :a
  'C'        => :c
  'G'        => :g
  'T' or 'U' => :t
  else       => :unknown
}

pub fn Cell.symbol(self) -> u8 {
  claim result is 'A' | 'C' | 'G' | 'T' | 'N' | '-'
  claim if self is :gap | :unread {
    result == '-'
  } else {
    result != '-' and of_letter(result) == self
  }

  match self {
    :a => 'A'
    :c => 'C'
    :g => 'G'
    :t => 'T'
    :unknown => 'N'
    :gap | :unread => '-'
  }
}

// What faces this on the other strand.
pub fn Cell.complement(self) -> Cell {
  match self {
    :a => :t
    :c => :g
    :g => :c
    :t => :a
    :gap | :unknown | :unread => self
  }
}

pub fn Cell.is_known(self) -> Bool { self != :unknown and self != :unread }

// This is the page's only definition of a difference.
pub fn Cell.differs_from(self, other: Cell) -> Bool {
  claim if self is :unknown | :unread or other is :unknown | :unread { not result }
  claim if self is :a | :c | :g | :t | :gap and other is :a | :c | :g | :t | :gap {
    result == (self != other)
  }

  self != other and @is_known() and other.is_known()
}

claim every letter: u8 {
  (of_letter(letter) == :unknown) == (letter is not 'A' | 'C' | 'G' | 'T' | 'U')
}

claim of_letter('A').complement() == of_letter('T')
  and of_letter('C').complement() == of_letter('G')

claim every here: Cell {
  here.complement().complement() == here and (here.is_known() or here.complement() == here)
}

expect of_letter('A').differs_from(of_letter('G'))
expect of_letter('A').differs_from(:gap)
expect not of_letter('U').differs_from(of_letter('T'))
expect not of_letter('R').differs_from(of_letter('C'))
expect not of_letter('N').differs_from(:gap)

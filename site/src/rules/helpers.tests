// What the rules' tests share.
import ./alignment { Alignment }
import ./reading

// The rows have a space between them, as in "AC-T ACGT", and are named "Sequence 1" and so on.
pub fn aligned(rows: Str) -> Alignment { reading.parse(rows.replace(" ", "\n")) }

// A drawn test looks this up in six symbols of its own choosing, as in `"ACGT-N"[symbol]`.
pub type Symbol = u8 where it < 6

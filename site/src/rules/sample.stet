// A practice alignment. The plants are made up, and their DNA is evolved here from a fixed seed, so
// that related species share mutations as real ones do.
import random { Rng }
import ./alignment { Alignment }
import ./role { Role }

pub const title = "Made-up sundews"

const clades = [
  ["Bog sundew", "Fen sundew", "Moor sundew"],
  ["Cliff sundew", "Scree sundew", "Tarn sundew"],
  ["Dune sundew", "Heath sundew", "Salt sundew"],
]

const plants_a_species = 4

// `pace` is how fast the region changes. Genes change slowly, and the spacers between them quickly.
data Region { columns: Size, pace: F64 }

const regions = [
  Region { columns: 150, pace: 0.12 },
  Region { columns: 170, pace: 1.0 },
  Region { columns: 110, pace: 0.03 },
  Region { columns: 130, pace: 0.8 },
  Region { columns: 160, pace: 0.15 },
]

const paces = regions.flat_map(region => List.filled(region.columns, region.pace))

// The sample opens with one species marked.
pub fn roles(alignment: Alignment) -> List<Role> {
  alignment.rows.map(row => if row.name.starts_with("Fen sundew") { Role.marked } else { :outside })
}

pub fn fasta() -> Text {
  var rng = random.new(7), text = ""
  root = paces.map(_ => any_base(edit rng))
  for clade in clades {
    ancestor = with_deletion(edit rng, mutated(edit rng, root, 0.11))
    for name in clade {
      species = with_deletion(edit rng, mutated(edit rng, ancestor, 0.05))
      for number in 1..=plants_a_species {
        plant = as_sequenced(edit rng, mutated(edit rng, species, 0.005))
        text.add(">{name} {number}\n{plant.utf8_lossy()}\n")
      }
    }
  }

  text
}

// A chloroplast's DNA is rich in A and T.
fn any_base(edit rng: Rng) -> u8 { "AAATTTCCGG"[rng.below(10)] }

fn mutated(edit rng: Rng, take dna: List<u8>, rate: F64) -> List<u8> {
  for column, pace in paces {
    if dna[column] != '-' and rng.chance(rate * pace) { dna[column] = any_base(edit rng) }
  }

  dna
}

// Only a spacer can lose a stretch, since that would break a gene.
fn with_deletion(edit rng: Rng, take dna: List<u8>) -> List<u8> {
  start = rng.weighted(paces.map(pace => pace.round())) else panic("there are spacers")
  if rng.chance(0.7) { dna[start..start + rng.between(2, 7)].fill('-') }
  dna
}

// A sequencer misses the ends of some samples, and is unsure of a letter here and there.
fn as_sequenced(edit rng: Rng, take dna: List<u8>) -> List<u8> {
  for edit symbol in dna {
    if symbol != '-' and rng.chance(0.002) { symbol = 'N' }
  }

  if rng.chance(0.3) { dna[..rng.below(30)].fill('-') }
  if rng.chance(0.3) { dna[paces.size - rng.below(40)..].fill('-') }
  dna
}

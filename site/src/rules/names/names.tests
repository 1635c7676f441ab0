// Reading, cutting and choosing names. What the page shows of them is in views/names.tests.
//
// The first part draws plants, writes a name for each, and expects just those plants back.
import ./parts { Parts, parts_of }
import ./picks { Pick, picks_for }
import ./species { species_of }

table Genus | text: Str {
  poplar    | "Populus"
  mint      | "Mentha"
}

table Qualifier | words: List<Text> {
  sure          | []
  cross         | ["x"]
  times         | ["×"]
  compare       | ["cf"]
  akin          | ["aff"]
}

table Epithet | text: Str {
  white       | "alba"
  aspen       | "tremula"
  purse       | "bursa-pastoris"
}

table Sign | text: Str {
  letter   | "x"
  times    | "×"
}

// A capital X isn't a hybrid's sign, and nor is an x that doesn't stand alone or has no parent.
table Description | words: List<Text> {
  nothing         | []
  voucher         | ["voucher", "TSA12", "gene:", "psbA"]
  clone           | ["clone", "x", "alba"]
  capital         | ["X", "alba"]
  joined          | ["x7", "alba"]
  last            | ["x"]
}

// Each form that GenBank and ENA give an accession, and some that other sources put first.
table Accession    | text: Str {
  absent           | ""
  genbank          | "MN100001.1 "
  unversioned      | "X12345 "
  shotgun          | "JAAAAA010000001.1 "
  region           | "MN100001.1:c900-21 "
  piped            | "gi|12|gb|MN100001.1| "
  from_embl        | "gi|12|emb|AJ100001.1| "
  from_ddbj        | "dbj|AB100001.1|"
  third_party      | "gi|12|tpg|BK100002.1| "
  third_party_embl | "tpe|BN100002.1| "
  third_party_ddbj | "tpd|BR100002.1| "
  ena              | "ENA|MN100001|MN100001.1 "
  reversed         | "_R_ENA|MN100001|MN100001.1 "
  refseq           | "XM_100002.1 "
  bold             | "GBVH12-11|"
  sample           | "S7 "
  like_a_flag      | "TSA12 "
}

table Flag    | text: Str {
  unverified  | "UNVERIFIED"
  predicted   | "PREDICTED"
  third_party | "TPA"
  transcript  | "TSA"
}

table FlagEnding | text: Str {
  plain          | ": "
  assembly       | "_asm: "
  organism       | "_ORG: "
  spaced         | " exp: "
  hyphened       | "-v2: "
  tight          | ":"
}

// What may follow any word of a species: `joined` on to it, and then `apart` from it.
table Tail  | joined: Str | apart: Str {
  nothing   | ""          | ""
  dot       | "."         | ""
  comma     | ","         | ""
  colon     | ":"         | ""
  closing   | "”);"       | ""
  number    | "2"         | ""
  hyphened  | "-3"        | ""
  range     | "/1-10"     | ""
  both      | ".#4,"      | ""
  counted   | ""          | " 5"
  repeated  | ","         | " (2)"
  dash      | ""          | " –"
  accession | ""          | " (MN100001.1)"
}

data Binomial { genus: Genus, qualifier: Qualifier, epithet: Epithet }
type Parent = whole(Binomial) | epithet_only(Epithet)
data Plant { first: Binomial, second: (Sign, Parent)? }

data Sample {
  accession: Accession,
  flags: List<(Flag, FlagEnding)>,
  plant: Plant,
  tails: List<Tail>,
  description: Description,
  has_underscores: Bool,
}

fn Binomial.words(self) -> List<Text> {
  [Text(@genus.text)] + @qualifier.words + [Text(@epithet.text)]
}

fn Plant.words(self) -> List<Text> {
  (sign, parent) = @second else return @first.words()
  @first.words() + [Text(sign.text)] + match parent {
    :whole(binomial) => binomial.words()
    :epithet_only(epithet) => [Text(epithet.text)]
  }
}

fn Plant.label(self) -> Text { @words().join(" ").replace("f ", "f. ") }

fn Sample.parts(self) -> Parts {
  var species = "", gap = ""
  for index, word in @plant.words() {
    tail = @tails.get(index) else Tail.nothing

    // With a number on it, a hybrid's sign wouldn't stand alone.
    is_bare = (word == "x" or word == "×") and tail.joined.bytes.any(byte => byte.is_digit())
    species.add("{gap}{word}{if is_bare { "" } else { tail.joined }}")
    gap = "{tail.apart} "
  }

  flagged = @flags.map(((flag, ending)) => "{flag.text}{ending.text}").join("")
  space = if @has_underscores { "_" } else { " " }
  Parts {
    before: "{@accession.text}{flagged}".replace(" ", space),
    species: species.replace(" ", space),
    after: "{gap}{@description.words.join(" ")}".trim_end().replace(" ", space),
  }
}

fn Sample.name(self) -> Text {
  parts = @parts()
  parts.before + parts.species + parts.after
}

test "each plant is one choice, which marks all its rows and no other" (samples: List<Sample>) {
  plants = Set.of(samples.map(sample => sample.plant))
  var expected = List<Pick>()
  for plant in plants {
    marked = samples.map(sample => sample.plant == plant)
    expected.push(Pick { label: plant.label(), marked })
  }

  expect picks_for(samples.map(sample => sample.name()), "") == expected
}

test "a row shows its plant, and typing that puts it first" (others: List<Sample>, hers: Sample) {
  expect parts_of(hers.name()) == hers.parts()

  // A longer name that contains hers comes before it among the rows.
  samples = others + [hers]
  names = [Text("Sub{hers.plant.label()}")] + samples.map(sample => sample.name())
  words = hers.plant.words()
  typed = each(hers.plant.label(), words.join("_").upper_ascii(), "{words.join(". ")}, ")
  marked = [false] + samples.map(sample => sample.plant == hers.plant)
  expect picks_for(names, typed).first() == Pick { label: hers.plant.label(), marked }
}

const scraps = [
  "_R_", "_", "|", " ", " ", " x ", "×", "é", "gb", "Oak", "oak", "R", "A1", "7", "TPA",
  "PREDICTED: ", ":", "cf", ".", "-",
]

test "any name's species shows as the one that chooses it" (pieces: List<u8>) {
  name = pieces.map(piece => Text(scraps[Int(piece) % scraps.size])).join("")
  shown = parts_of(name).species
  expect picks_for([name], "") == picks_for([shown], "")
  expect shown.is_empty() == picks_for([name], "").is_empty()
}

test "any name can be cut, and loses nothing" (pieces: List<u8>, rest: Text) {
  stock = ["_R_", "_", "|", " ", "×", "é", "gb", "Oak", "A1", "7", "TPA: ", "cf."]
  name = pieces.map(piece => Text(stock[Int(piece) % stock.size])).join("") + rest
  parts = parts_of(name)
  expect parts.before + parts.species + parts.after == name
}

// The rest are names written out by hand.

fn choices(names: List<Text>, typed: Str) -> List<(Text, List<Int>)> {
  rows = List.filled_by(names.size, row => Int(row))
  picks_for(names, typed).map(pick => (pick.label, rows.filter(row => pick.marked[row])))
}

test "cf counts with or without its dot, and punctuation between letters stays" {
  names: List<Text> = [
    "Quercus_cf_robur", "Quercus cf. robur 2", "Quercus_cf_alba", "Quercus robur",
    "Capsella bursa-pastoris 1", "Capsella bursa-pastoris-2", "Q.robur", "Q.alba",
  ]
  expect choices(names, "") == [
    ("Quercus cf. robur", [0, 1]),
    ("Quercus cf. alba", [2]),
    ("Quercus robur", [3]),
    ("Capsella bursa-pastoris", [4, 5]),
    ("Q.robur", [6]),
    ("Q.alba", [7]),
  ]
}

test "a dot that she types ends a word, and a number finds only the names that have it" {
  names: List<Text> = [
    "Mentha spicata", "Mentha sp. 1", "M. spicata", "Mentha cf. spicata", "M.alba",
  ]
  expect choices(names, "sp.") == [("Mentha sp", [1])]
  expect choices(names, "M. spi") == [("M spicata", [2])]
  expect choices(names, "M.") == [("M spicata", [2]), ("M.alba", [4]), ("Names with “M.”", [2, 4])]
  expect choices(names, "cf spi") == [("Mentha cf. spicata", [3])]
  expect choices(names, "Mentha sp. 1") == [("Names with “Mentha sp. 1”", [1])]
  expect choices(names, "?") == []
}

test "a number doesn't turn a word in capitals or in another alphabet into a code" {
  names: List<Text> = ["QUERCUS_ROBUR/1-10", "QUERCUS ROBUR", "QUERCUS_ALBA/1-10", "Дуб", "Дуб2"]
  expect choices(names, "") == [("QUERCUS ROBUR", [0, 1]), ("QUERCUS ALBA", [2]), ("Дуб", [3, 4])]
}

test "in any letters, a number or an accession leaves a species as it was" {
  species = each("QUERCUS ROBUR", "POPULUS x CANESCENS", "CHÊNE VERT", "Дуб черешчатый", "栎树")
  for accession in Accession.all {
    for tail in Tail.all {
      expect species_of("{accession.text}{species}{tail.joined}{tail.apart}") == species
    }
  }
}

test "a species picks only its own rows, and typed text picks any that mention it" {
  names: List<Text> = ["Oak1", "Poison oak", "Oak2", "Elm"]
  expect picks_for(names, "oak ").map(pick => (pick.label, pick.count()))
    == [("Oak", 2), ("Poison oak", 1), ("Names with “oak”", 3)]
  expect picks_for(names, "elm").size == 1 and picks_for(names, "fir").is_empty()
}

test "a species has the same rows, wherever their names came from" {
  source =
    each("", "MN1234.1 ", "NC_0463.1 ", "NR_1234.1 ", "gi|12|gb|AB12.1| ", "GBVH12-11|", "_R_")
  plants: List<Text> = [
    "Mentha spicata", "Mentha x piperita", "Mentha × gracilis", "Mentha cf. spicata",
  ]
  space = each(" ", "_")
  names = plants.flat_map(plant => [plant, "{source}{plant} isolate 7".replace(" ", space)])
  expect picks_for(names, "").map(pick => (pick.label, pick.count()))
    == plants.map(plant => (plant, 2))
}

test "a name is cut round its species, whatever comes before it" {
  before = each("", "MN774113.1 ", "NC_0463.1 ", "gi|12|gb|AB12.1| ", "_R_", "MN1.1 UNVERIFIED: ")
  species = each("Quercus pubescens", "Quercus_pubescens", "Mentha × gracilis", "Chêne vert2")
  after = each("", " voucher TSA12 gene: psbA")
  expect parts_of("{before}{species}{after}") == Parts { before, species, after }
}

expect species_of("MN123456.1 Quercus robur voucher 12") == "Quercus robur"
expect species_of("Quercus_robur_2") == "Quercus robur"
expect species_of("Oak12") == "Oak"
expect species_of("NC_046388.1 Quercus robur chloroplast") == "Quercus robur"
expect species_of("Mentha x piperita voucher 3") == "Mentha x piperita"
expect species_of("Oak K12") == "Oak"
expect species_of("OAK MN100001.1") == "OAK"
expect species_of("Mentha × tremula × Mentha alba") == "Mentha × tremula × Mentha alba"
expect species_of("MN100001.1 TPA exp: Mentha aff alba x") == "Mentha aff. alba"
expect parts_of("Populus ×”); tremula").after == "" and parts_of(" ").species == ""
expect species_of("1.Quercus robur") == "robur"

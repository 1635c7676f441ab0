// Shows rows, and chooses them, by names of the kinds that databases and other programs write.
import test_tabs { BrowserTab, css }
import ../helpers { csv_lines, grove, in_view, oak_tab, sample_tab, tab_with }

with test_tabs

const windows = css(".find-title > :not(.rank)")

fn tab_of(names: List<Text>, letters: List<Text>) -> BrowserTab {
  tab = tab_with(List.filled_by(names.size, row => ">{names[row]}\n{letters[row]}\n").join(""))
  tab.resize(1280, 800)
  tab
}

fn offered(tab: BrowserTab, typed: Str) -> List<Text> {
  tab.type("Mark by name", typed)
  tab.texts(css(".pick"))
}

// Enter marks just these rows and gives this one window, as ticking them does.
fn expect_enter_marks(tab: BrowserTab, names: [Text], columns: Str, count: Str) {
  tab.press("enter")
  expect tab.count(css(".marked")) == names.size and names.all(name => tab.is_checked(name))
  expect tab.texts(windows) == ["Columns {columns}", "{count} differences"]
  by_name = tab.texts(css(".find"))
  tab.click("Clear")
  for name in names { tab.click(name) }
  expect tab.texts(css(".find")) == by_name
}

// The rows show these species, and none is cut short or runs under the letters.
fn expect_whole_species(tab: BrowserTab, species: List<Text>) {
  expect tab.texts(css(".name .species")) == species
  expect not tab.overflows_horizontally(css(".name .species, .name, .row-head"))
  head = tab.bounding_box(css(".lane:has(#row-0) .row-head"))
  expect head.x + head.width <= tab.bounding_box(css("#over-rows")).x
}

test "a hybrid isn't marked as its first parent, and shows both" {
  names: List<Text> = [
    "MN100001.1 Populus tremula",
    "MN100002.1 Populus tremula x Populus alba",
    "MN100003.1 Populus alba",
  ]
  tab = tab_of(names, ["ACGTACGTAC", "ACGTTCGTAC", "TCGTTCGAAC"])
  expect offered(tab, "tremula") == [
    "Populus tremula 1 row",
    "Populus tremula x Populus alba 1 row",
    "Names with “tremula” 2 rows",
  ]
  expect_enter_marks(tab, names[..1], "1–10", "1+")
  expect_whole_species(tab, ["Populus tremula", "Populus tremula x Populus alba", "Populus alba"])
}

test "a species that's typed in full comes before its hybrids" {
  names: List<Text> = [
    "Populus tremula x alba clone 7",
    "Populus tremula x alba voucher 9",
    "Populus tremula × Populus tremuloides isolate 4",
    "Populus x canescens voucher 2",
    "Populus tremula voucher 5",
  ]
  tab = tab_of(names, ["ACGA", "ACGA", "ACGA", "ACGA", "ACGT"])
  expect offered(tab, "populus tremula") == [
    "Populus tremula 1 row",
    "Populus tremula x alba 2 rows",
    "Populus tremula × Populus tremuloides 1 row",
    "Names with “populus tremula” 4 rows",
  ]
  expect_enter_marks(tab, names[4..], "1–4", "1+")
  expect offered(tab, "canescens") == ["Populus x canescens 1 row"]
}

test "a long hybrid shows both its parents whole, even in bold" {
  before = each("", "MN100002.1 ")
  hybrid = each(
    "Populus tremula × Populus tremuloides",
    "Arctostaphylos uva-ursi x Arctostaphylos columbiana",
    "QUERCUS MACROCARPA x QUERCUS MUEHLENBERGII",
  )
  name = "{before}{hybrid} voucher K12"
  tab = tab_of([name, "MN100001.1 Populus alba"], ["ACGT", "ACGA"])
  tab.click(name)
  expect_whole_species(tab, [hybrid, "Populus alba"])
}

test "with ENA's headers, each oak is a species of its own" {
  names: List<Text> = [
    "ENA|MN100001|MN100001.1 Quercus robur",
    "ENA|MN100002|MN100002.1 Quercus suber",
    "ENA|MN100003|MN100003.1 Fagus crenata",
  ]
  tab = tab_of(names, ["ACGTACGTAC", "ACGTTCGTAC", "TCGTTCGTAC"])
  expect offered(tab, "Quercus")
    == ["Quercus robur 1 row", "Quercus suber 1 row", "Names with “Quercus” 2 rows"]
  expect_enter_marks(tab, names[..1], "1–10", "1+")
  expect_whole_species(tab, ["Quercus robur", "Quercus suber", "Fagus crenata"])
}

test "a row that GenBank has flagged is marked with its species" {
  names: List<Text> = [
    "MN100001.1 Quercus robur",
    each("MN100002.1 UNVERIFIED: Quercus robur", "XM_100002.1 PREDICTED: Quercus robur"),
    "MN100003.1 UNVERIFIED: Quercus alba",
  ]
  tab = tab_of(names, ["ACGTACGTAC", "ACGTACGTAT", "TCGTTCGTAC"])
  expect offered(tab, "Quercus")
    == ["Quercus robur 2 rows", "Quercus alba 1 row", "Names with “Quercus” 3 rows"]
  expect_enter_marks(tab, names[..2], "1–9", "2+")
}

test "a flag with an underscore doesn't hide the species" {
  names: List<Text> = [
    "MN100001.1 Quercus robur",
    "BK100002.1 TPA_asm: Quercus alba",
    "MN100003.1 UNVERIFIED_ORG: Quercus suber",
  ]
  tab = tab_of(names, ["ACGT", "ACTT", "ACTA"])
  expect_whole_species(tab, ["Quercus robur", "Quercus alba", "Quercus suber"])
  expect offered(tab, "suber") == ["Quercus suber 1 row"]
  expect_enter_marks(tab, names[2..], "1–4", "1+")
}

test "punctuation after a species doesn't split it" {
  names: List<Text> = [
    "Quercus_robur/1-10",
    each("Quercus_robur_2/1-10", "Quercus robur-3", "Quercus robur, Kew"),
    "Quercus_alba/1-10",
  ]
  tab = tab_of(names, ["ACGTACGTAC", "ACGTACGTAT", "TCGTTCGTAC"])
  expect offered(tab, "robur") == ["Quercus robur 2 rows"]
  expect_enter_marks(tab, names[..2], "1–9", "2+")
}

test "capitals that run on to a number are a code, and with a gap before it they're a word" {
  names: List<Text> = ["Oak A1", "Oak B/1-10", "Oak_A_1", "OAK1"]
  tab = tab_of(names, ["ACGT", "ACGT", "ACTT", "ACTA"])
  expect offered(tab, "oak") == ["Oak 2 rows", "Oak A 1 row", "Names with “oak” 4 rows"]
  expect_enter_marks(tab, names[..2], "1–4", "1+")
}

test "the names' column fits the longest species, and gives an accession only so much room" {
  (name, width) = each(
    ("Oak", 190.0),
    ("MN100001.1 Quercus robur", 246.0),
    ("gi|1784561234|gb|MN774113.1| UNVERIFIED: Quercus robur", 360.0),
    ("MN100002.1 Arctostaphylos uva-ursi x Arctostaphylos columbiana", 462.0),
  )
  tab = tab_of([name, "Elm"], ["ACGT", "ACGA"])
  expect tab.bounding_box(css(".lane:has(#row-0) .row-head")).width == width
}

const from_genbank = "MN774113.1 Quercus pubescens voucher K12 psbA-trnH intergenic spacer, partial sequence; chloroplast"

test "a GenBank row's species shows beside it, and its whole name in the lists and the CSV" {
  tab = oak_tab(grove("Oak Elm Ash Fir").replace("Ash", from_genbank))
  tab.resize(1280, 800)
  expect_whole_species(tab, ["Oak", "Elm", "Quercus pubescens", "Fir"])
  expect tab.texts(css(".near-miss .whole-name")) == [from_genbank, "Fir"]
  expect not tab.overflows_horizontally(css(".near-miss, .whole-name, [role=tabpanel]"))
  tab.click("Set 1 row aside for 9–12")
  expect tab.texts(css(".verdicts li > *")) == [from_genbank, "not read here"]
  expect csv_lines(tab) == [`"1","9","12","3","TCCA","Oak","9","12",` + "\"{from_genbank}\""]
}

test "a long accession gives way to a long species, even in bold" {
  name = "gi|1784561234|gb|MN774113.1| UNVERIFIED: Metasequoia glyptostroboides voucher K12"
  tab = oak_tab(grove("Oak Elm").replace("Elm", name))
  tab.click(name)
  expect_whole_species(tab, ["Oak", "Metasequoia glyptostroboides"])
}

test "the names can be given more room" {
  tab = sample_tab()
  tab.press_in(css(".names-divider"), "right")
  expect tab.bounding_box(css("#over-rows")).width == 704.0 and in_view(tab) == "1–720"
}

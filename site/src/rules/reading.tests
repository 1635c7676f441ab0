fn rows_of(text: Str) -> List<Text> {
  parse(text).rows.map(row => "{row.name}={row.symbols.utf8_lossy()}")
}

fn complaint(text: Str) -> Text {
  _ = parse(text) catch problem { return problem.message() }
  "It was accepted."
}

test "FASTA may be wrapped, in lower case and from another system" {
  text = "\u{feff}; a note\r\n>Red oak\r\nac-\r\n\r\ngN\r\n> Elm \rACTG?\r"
  expect rows_of(text) == ["Red oak=AC-GN", "Elm=ACTG-"]
}

test "Clustal's blocks are joined, without their stars and counts" {
  text = """
    CLUSTAL O(1.2.4) multiple sequence alignment

    Oak   AC-G\t3
    Elm   ACTG\t4
          ** *

    Oak   TT 5
    Elm   TA 6
          *
    """
  expect rows_of(text) == ["Oak=AC-GTT", "Elm=ACTGTA"]
}

test "a Clustal block that's cut short or out of order is refused, and makes no extra rows" {
  expect complaint("CLUSTAL W\n\nOak AC\nElm AG\nFir AT\n\nOak TT\nElm CC")
    .starts_with("Block 2 doesn't have the first block's rows")
  expect parse("MUSCLE (3.8)\n\nOak AC\nElm AG\n\nElm TT\nOak CC") fails :odd_block(2)
}

test "a wrapped block that's cut short or out of order is refused without Clustal's header too" {
  expect complaint("Oak AC\nElm AG\nFir AT\n\nOak TT\nElm CC").starts_with("Block 2 repeats “Oak”")
  expect complaint("Oak AC\nElm AG\n\nElm TT\nOak CC").starts_with("Block 2 repeats “Elm”")
  expect rows_of("Oak AC\nOak AG\n\nElm TT") == ["Oak=AC", "Oak (2)=AG", "Elm=TT"]
}

test "a row may be one line, with or without a name" {
  expect rows_of("Ash\tAC GT\nYam  AC-T") == ["Ash=ACGT", "Yam=AC-T"]
  expect rows_of("Ash ACGT\n\nYam AC-T") == ["Ash=ACGT", "Yam=AC-T"]
  expect rows_of("Cat ACGT\nAnt AC-T") == ["Cat=ACGT", "Ant=AC-T"]
  expect rows_of("A ACGT\nB AC-T") == ["A=ACGT", "B=AC-T"]
  expect rows_of("ACG TA\n\nAC- TR") == ["Sequence 1=ACGTA", "Sequence 2=AC-TR"]
}

test "a name of several words doesn't leak into its sequence" {
  expect rows_of("Species A ACGT\nSpecies B AC-T") == ["Species A=ACGT", "Species B=AC-T"]
  expect rows_of("Red oak 1 ACG T\nBlue ash AC-T") == ["Red oak 1=ACGT", "Blue ash=AC-T"]
}

test "an unsure letter doesn't turn the start of a row into a name" {
  expect rows_of("ACRTACGTAC GG\nACGTACGTAC GT")
    == ["Sequence 1=ACRTACGTACGG", "Sequence 2=ACGTACGTACGT"]
}

test "a first block in mixed case isn't a name" {
  expect rows_of("ACGTacgtAC GG\nACGTACGTAC GT")
    == ["Sequence 1=ACGTACGTACGG", "Sequence 2=ACGTACGTACGT"]
}

test "a spreadsheet with a letter in each cell keeps its first column" {
  expect rows_of("A\tC\tG\n-\tC\tT") == ["Sequence 1=ACG", "Sequence 2=-CT"]
  expect rows_of("A\tC\tG\nB\tC\tT") == ["A=CG", "B=CT"]
  expect rows_of("A CG\nC CT") == ["A=CG", "C=CT"]
  expect rows_of("AT\tC\tG\nGA\tC\tT") == ["AT=CG", "GA=CT"]
}

test "a block with a dot or a long dash is refused, and doesn't vanish into a name" {
  expect parse("ACGT.CGTAC GG\nACGTACGTAC GT") fails :not_dna('.', 1)
  expect parse("ACGTACGTAC GG\nAC–ACGTAC GT") fails :not_dna('–', 2)
  expect parse("Oak AC—ACGTRC GG\nElm ACGT—GTAC GT") fails :not_dna('—', 1)
}

test "a row that lacks a name is refused, where the others have one" {
  expect complaint("Oak ACGT\nElm ACGA\n\nTTTTTTTTTT CCCC\nTTTTTTTTTA CCCC")
    == "Line 4 starts with DNA, where a row's name should be."
}

test "a plant that's spelled in DNA's letters keeps its name" {
  expect rows_of("Red ash ACG TAA\nBlue ash ACT TAA") == ["Red ash=ACGTAA", "Blue ash=ACTTAA"]
  expect rows_of("Carex acuta ACGTAC\nQuercus acuta ACGTAA")
    == ["Carex acuta=ACGTAC", "Quercus acuta=ACGTAA"]
  expect rows_of("A.angustata AC\nCatharanthus AG") == ["A.angustata=AC", "Catharanthus=AG"]
}

test "a dwarf birch and an annual grass keep their names" {
  expect rows_of("Poa annua ACGTACGT\nArtemisia annua ACGTACGA")
    == ["Poa annua=ACGTACGT", "Artemisia annua=ACGTACGA"]
  expect rows_of("Betula nana 1 ACGTAC\nRed ash 2 ACGTAA")
    == ["Betula nana 1=ACGTAC", "Red ash 2=ACGTAA"]
}

test "a word that could be a name or DNA is refused" {
  expect complaint("Oak USA ACGT\nElm USA ACGA").starts_with("Line 1 has “USA”, which could be")
  expect complaint("Oak\tCA\tA\tC\nElm\tGA\tA\tG").starts_with("Line 1 has “CA”, which could be")
  expect complaint("CAN ACGT\nUSA ACGA").starts_with("Line 1 has “CAN”, which could be")
  expect rows_of("Oak CA_ ACGT\nElm GAAC") == ["Oak CA_=ACGT", "Elm=GAAC"]
}

test "a codon with a dot, or a block with a tilde, doesn't vanish into a name" {
  expect parse("Oak AC. TAA\nElm A.G TAA") fails :not_dna('.', 1)
  expect parse("Oak ~~~~ACGTAC GG\nElm ~~ACACGTAC GG") fails :not_dna('~', 1)
}

test "rows with the same name stay apart" {
  expect rows_of(">Oak\nA\n>Oak\nC\n>Oak\nG") == ["Oak=A", "Oak (2)=C", "Oak (3)=G"]
  expect rows_of("Oak A\nOak C") == ["Oak=A", "Oak (2)=C"]
}

test "the row with the odd length gets the blame" {
  expect complaint("Oak ACG\nElm ACGT\nFir AC-T")
    .starts_with("“Oak” has 3 columns, where others have 4.")
}

test "each mistake is explained" {
  expect complaint(" \n") == "There are no sequences here."
  expect complaint(">Oak\nACGT").starts_with("There's only one sequence")
  expect complaint(">Oak\n>Elm\nAC") == "“Oak” has a name but no sequence."
  expect complaint("\nAC\n>Elm\nAC").starts_with("Line 2 comes before the first name.")
  expect complaint(">Oak\nAC\n>Elm\nA7") == "Line 4 has “7”, which isn't a DNA letter or a dash."
  expect complaint(">Oak\nA—C").ends_with("may have changed your dashes.")
  expect complaint(">Oak\nMSPQ").ends_with("Is this a protein?")
  expect complaint(">Oak\nA..").ends_with("export the letters in full.")
}

test "any text is read or refused, without a panic" (text: Text) {
  expect not complaint(text).is_empty()
  expect not complaint("CLUSTAL\n{text}").is_empty()
}

import ./helpers { aligned }

fn tallies(rows: Str) -> List<Tally> { of_columns(aligned(rows)) }

fn consensus_of(rows: Str) -> Text { tallies(rows).map(tally => tally.consensus()).utf8_lossy() }

test "the consensus is the commonest letter, or a gap" {
  expect consensus_of("AC-GT AG-GU CGTGA") == "AG-GT"
}

test "unknown letters and unread ends have no vote" {
  expect consensus_of("-NAN- -NAR- CGA?-") == "CGANN"
}

test "a tie is written as its IUPAC code" {
  expect consensus_of("AAACC-G CGTGTAT") == "MRWSYAK"
  expect consensus_of("AAAC CCGG GTTT") == "VHDB"
}

test "an unknown letter neither agrees nor differs" {
  expect shares(tallies("AA AA AC NN"), 4) == Shares { agreeing: 0.625, differing: 0.125 }
}

test "variation is measured against the most varied part" {
  expect variation(tallies("AAAAAA AACACC AAAAAA"), 3) == [0.0, 0.5, 1.0]
  expect variation(tallies("AA AN"), 3) == [0.0, 0.0]
}

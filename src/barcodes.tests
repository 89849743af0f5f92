fn kept_as(scanned: Str) -> Text? { Barcode.read(scanned).map(barcode => barcode.text()) }

test kept_as {
  "8901030865237"      => "8901030865237"
  " 8901030865237\r\n" => "8901030865237"
  "08901030865237"     => "8901030865237"
  "036000291452"       => "0036000291452"
  "00036000291452"     => "0036000291452"
  "18901030865234"     => "18901030865234"
  "96385074"           => "96385074"
  "00000096385074"     => "96385074"
  "0096385074"         => "0096385074"
  "LOOSE/EGG 12"       => "LOOSE/EGG 12"
  " "                  => none
  "89\t01"             => none
  "८९०१"               => none
}

expect kept_as("7".repeat(64)) is not none and kept_as("7".repeat(65)) is none

test "a barcode that's kept reads back as itself" (scanned: Text, zeros: u8, number: u32) {
  for text in [scanned, Int(number).zero_pad(Int(zeros) % 16)] {
    if kept_as(text) is some(kept) { expect kept_as(kept) == kept }
  }
}

// A retail barcode is a number. A scanner may send it in any of these widths that it fits.
fn spellings(number: Int) -> List<Text> {
  [8, 12, 13, 14].filter(width => "{number}".size <= width).map(width => number.zero_pad(width))
}

type RetailNumber = Int where 0 <= it < 100_000_000_000_000

test "two retail barcodes are the same if their numbers are, and only then" (drawn: RetailNumber) {
  // These are of every length, and end alike.
  numbers = List.filled_by(14, i => drawn % Int(10).pow(i + 1))
  scans = numbers.flat_map(number => spellings(number).map(text => (number, text)))
  for (number, text) in scans {
    for (other_number, other_text) in scans {
      expect (text, other_text, kept_as(text) == kept_as(other_text))
        == (text, other_text, number == other_number)
    }
  }
}

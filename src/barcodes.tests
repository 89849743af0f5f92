fn kept_as(scanned: Str) -> Text? { Barcode.read(scanned).map(barcode => barcode.text()) }

test kept_as {
  "8901030865237"      => "8901030865237"
  " 8901030865237\r\n" => "8901030865237"
  "08901030865237"     => "8901030865237"
  "036000291452"       => "0036000291452"
  "00036000291452"     => "0036000291452"
  "18901030865234"     => "18901030865234"
  "LOOSE/EGG 12"       => "LOOSE/EGG 12"
  " "                  => none
  "89\t01"             => none
  "८९०१"               => none
}

expect kept_as("7".repeat(64)) is not none and kept_as("7".repeat(65)) is none

test "a barcode that's kept reads back as itself" (scanned: Text, zeros: u8, number: u32) {
  for text in [scanned, Int(number).zero_pad(Int(zeros) % 16)] {
    if kept_as(text) is some(kept) { expect kept_as(kept) == kept }
  }
}

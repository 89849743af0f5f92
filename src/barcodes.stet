// A barcode, in the one spelling that the book keeps it under.

pub type Barcode { code: Text }

pub Barcode is Shown {
  fn text(self) -> Text { @code }
}

pub Barcode is FromText {
  misfit = "must have 1 to 64 printable ASCII characters"

  fn read(text: Str) -> Barcode? {
    code = text.trim()
    if not (1 <= code.size <= 64 and code.bytes.all(byte => byte is ' '..='~')) { return none }
    Barcode { code: as_thirteen_digits(code) }
  }
}

// Scanners send one retail barcode as 12, 13 or 14 digits, with more or fewer zeros in front. If
// those were kept apart, a scan could miss one of the barcode's prices.
fn as_thirteen_digits(code: Str) -> Text {
  if not code.bytes.all(byte => byte.is_digit()) { return code }
  if code.size == 12 { return "0{code}" }
  if code.size == 14 { return code.trim_prefix("0") }
  code
}

// A barcode, in the one spelling that the book keeps it under.

pub type Barcode { code: Text }

pub Barcode is Shown {
  fn text(self) -> Text { @code }
}

pub Barcode is FromText {
  misfit = "must have 1 to 64 printable ASCII characters"

  fn read(text: Str) -> Barcode? {
    code = text.trim()
    if not (1 <= code.size <= 64 and code.bytes.all(byte => byte is ' '..='~')) { return none }
    Barcode { code: in_usual_width(code) }
  }
}

// Scanners send one retail barcode as 8, 12, 13 or 14 digits, with more or fewer zeros in front. If
// those were kept apart, a scan could miss one of the barcode's prices. So it's kept in the
// shortest of 8, 13 and 14 digits that holds it.
fn in_usual_width(code: Str) -> Text {
  if not (12 <= code.size <= 14 and code.bytes.all(byte => byte.is_digit())) { return code }
  widest = code.pad_start(14, '0')
  widest.strip_prefix("000000") else widest.trim_prefix("0")
}

// Numbers as they're typed or pasted, with either kind of minus sign.
import unicode

// For a field of the study, where 20.0 is refused.
pub fn whole_without_point(typed: Str) -> Int? { with_hyphen(typed.trim()).to_int() }

// For a material's figures and readings. They come from a spreadsheet, which may write 20 as 20.0.
pub fn whole_allowing_point(typed: Str) -> Int? {
  tenths = try decimal(typed, places: 1)
  if tenths % 10 == 0 { tenths / 10 } else { none }
}

// Reads a number in units of its last place. A zero beyond that place isn't let off, since 1.200
// may well mean twelve hundred.
pub fn decimal(typed: Str, places: Size = 0) -> Int? {
  number = with_hyphen(unicode.trim(typed))
  (whole, after_point) = number.cut('.')
  decimals = after_point else ""
  if decimals.size > places or not decimals.bytes.all(it => it.is_digit()) { return none }
  if not number.bytes.any(it => it.is_digit()) { return none }
  "{whole}{decimals.pad_end(places, fill: '0')}".to_int()
}

fn with_hyphen(typed: Str) -> Text { typed.replace("−", "-") }

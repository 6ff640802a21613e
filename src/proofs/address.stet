// What an escaped text means, by RFC 3986, and the proof that each meaning has one spelling.
part of address

// A server can tell a reserved byte from its escape, as it does / from %2F, but no other.
spec data Unit { byte: u8, is_delimiter: Bool }

spec fn is_reserved(byte: u8) -> Bool {
  byte is '!' | '$' | '&' | '\'' | '(' | ')' | '*' | '+' | ',' | '/' | ':' | ';' | '=' | '?' | '@'
    | '[' | ']'
}

spec fn is_unreserved(byte: u8) -> Bool {
  byte is 'a'..='z' | 'A'..='Z' | '0'..='9' | '-' | '.' | '_' | '~'
}

spec fn starts_with_escape(text: [u8]) -> Bool {
  text.size >= 3
    and text[0] == '%'
    and text[1].to_digit(16) is not none
    and text[2].to_digit(16) is not none
}

spec fn first_unit(text: [u8]) -> Unit {
  if starts_with_escape(text) {
    return Unit {
      byte: u8((text[1].to_digit(16) else 0) * 16 + (text[2].to_digit(16) else 0)),
      is_delimiter: false,
    }
  }

  byte = text.first() else 0
  Unit { byte, is_delimiter: is_reserved(byte) }
}

spec fn meaning(text: [u8]) -> [Unit] {
  claim every unit in result { is_reserved(unit.byte) or not unit.is_delimiter }

  if text.is_empty() { return [] }
  [first_unit(text)] + meaning(text[if starts_with_escape(text) { 3 } else { 1 }..])
}

spec fn hex_digit(value: Int) -> u8 {
  if 0 <= value < 10 { u8(48 + value) } else if 10 <= value < 16 { u8(55 + value) } else { 0 }
}

spec fn spelled(unit: Unit) -> [u8] {
  if unit.is_delimiter or is_unreserved(unit.byte) { return [unit.byte] }
  ['%', hex_digit(unit.byte / 16), hex_digit(unit.byte % 16)]
}

spec fn spelling_of(units: [Unit]) -> [u8] {
  first = units.first() else return []
  spelled(first) + spelling_of(units[1..])
}

proof fn reads_back(units: [Unit]) {
  require every unit in units { is_reserved(unit.byte) or not unit.is_delimiter }
  claim meaning(spelling_of(units)) == units

  if units.size > 0 { reads_back(units[1..]) }
}

// Two texts are given one spelling just if they mean the same.
pub proof fn escapes_have_one_spelling(a: Str, b: Str) {
  claim (normalize_escapes(a) == normalize_escapes(b)) == (meaning(a) == meaning(b))

  reads_back(meaning(a))
}

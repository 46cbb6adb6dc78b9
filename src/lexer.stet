// Splits a policy file into tokens. Line breaks and comments only separate them.
import addr
import ./route { parse_community, parse_prefix, parse_u32 }
import ./source { Problem, Span }
import ./value { Value }

pub type Kind = word | symbol | literal(Value) | end
pub data Token { kind: Kind, text: Str, span: Span }

const blanks = ascii_set(" \t\r")
const digits = ascii_set("0123456789")
const word_characters = ascii_set_where(c => c is 'a'..='z' | 'A'..='Z' | '0'..='9' | '_')
const number_characters = ascii_set_where(c => c is 'a'..='z' | 'A'..='Z' | '0'..='9' | '_' | ':')
const address_characters = ascii_set("0123456789abcdefABCDEF:.")
const one_character_symbols = ascii_set("\{}[]()<>=+-*?!|/.,:")
const two_character_symbols: List<Text> = ["==", "!=", "<=", ">=", "+=", "-=", ".."]

// The longest address is ffff:ffff:ffff:ffff:ffff:ffff:255.255.255.255.
const max_address_bytes = 45

// A token that's wrong, with its size.
type Malformed { size: Size, message: Text }

// The last token is always the end.
pub fn tokenize(file: Size, text: Str) -> List<Token> {
  var tokens = List<Token>(), line = 1, at = text.size - text.trim_prefix("\u{feff}").size
  var last = Span { file, line, start: at, end: at }
  loop {
    at = text.skip(at, blanks)
    next = text.get(at) else break
    if next == '\n' {
      line += 1
      at += 1
    } else if next == '#' {
      at += text[at..].find_or_end('\n')
    } else {
      (kind, size) = first_token(text[at..]) catch e {
        fail Problem { span: Span { file, line, start: at, end: at + e.size }, message: e.message }
      }

      last = Span { file, line, start: at, end: at + size }
      tokens.push(Token { kind, text: text[at..at + size], span: last })
      at += size
    }
  }

  // The end comes just after the last token, where whatever is missing should have been.
  tokens.push(Token { kind: :end, text: "", span: Span { ..last, start: last.end } })
  tokens
}

fn first_token(text: Str) -> (Kind, Size) {
  if prefix_size(text) is some(size) {
    message = "expected a prefix such as 192.0.2.0/24, with no host bits set"
    prefix = parse_prefix(text[..size]) else fail Malformed { size, message }
    return (:literal(:prefix(prefix)), size)
  }

  if text[0].is_digit() {
    word = text[..text.skip(0, number_characters)]
    return (:literal(number_or_community(word)), word.size)
  }

  word = text[..text.skip(0, word_characters)]
  if not word.is_empty() { return (word_kind(word), word.size) }
  if two_character_symbols.any(symbol => text.starts_with(symbol)) { return (:symbol, 2) }
  if one_character_symbols.has(text[0]) { return (:symbol, 1) }

  (character, size) = text.decode_char(0) else panic("tokens begin on a character")
  fail Malformed { size, message: "unexpected character `{character}`" }
}

// If the text begins with something that's meant as a prefix, returns its size. An IPv6 address can
// begin like a word, a number or a community, so this has to be tried first.
fn prefix_size(text: Str) -> Size? {
  address = text[..text.first_bytes(max_address_bytes).skip(0, address_characters)]
  if not (address.has('.') or address.has(':')) { return none }
  if text.get(address.size) == '/' and text.get(address.size + 1) is some('0'..='9') {
    return text.skip(address.size + 1, word_characters)
  }

  if addr.parse(address) is none { none } else { address.size }
}

fn number_or_community(word: Str) -> Value {
  if word.has(':') {
    message = "expected a community from 0:0 to 65535:65535"
    return :community(parse_community(word) else fail Malformed { size: word.size, message })
  }

  message = "expected a whole number up to {Int.max_value()}"
  :number(word.parse_digits(10) else fail Malformed { size: word.size, message })
}

fn word_kind(word: Str) -> Kind {
  if word is "true" | "false" { return :literal(:bool(word == "true")) }
  number = word.strip_prefix("AS") else return :word
  if number.is_empty() or number.skip(0, digits) < number.size { return :word }

  message = "expected an AS number from AS0 to AS4294967295"
  :literal(:asn(parse_u32(number) else fail Malformed { size: word.size, message }))
}

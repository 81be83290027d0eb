// Email addresses, in the one spelling that the suppression list knows them by.
import unicode

// An address in its normalized form.
pub type Address = distinct Text where Str(it) == normalized(Str(it)), "isn't normalized"

// An address as a person or another program may give it.
pub type Plain = Text where is_plain(it), "must be like ann@example.com"

// Lowercases the domain, which is what follows the last @. Text without an @ has no domain.
pub fn normalized(text: Str) -> Text {
  claim every at in 0..text.size {
    if text[at] == '@' and not text.bytes[at + 1..].has('@') {
      result == text.bytes[..at + 1] + unicode.lowered(text.bytes[at + 1..])
    }
  }

  claim if not text.has('@') { result == text }

  at = text.find_last('@') else return text
  text[..at + 1] + unicode.lower(text[at + 1..])
}

pub proof fn normalizing_twice_changes_nothing(text: Str) {
  claim normalized(normalized(text)) == normalized(text)
}

pub fn normalize(text: Str) -> Address {
  claim Str(result) == normalized(text)

  Address(normalized(text))
}

// Whether this is one mailbox and nothing more, as in ann@example.com. A provider may deliver
// "Ann <ann@example.com>" or "ann@example.com." to Ann too, though the list has neither spelling.
pub fn is_plain(text: Str) -> Bool {
  (local, some(domain)) = text.cut('@') else return false
  not local.is_empty()
    and not domain.has('@')
    and domain.split('.').all(label => not label.is_empty())
    and not text.chars.any(is_address_syntax)
}

// Returns the mailbox in a spelling such as "Ann <ann@example.com>", which bounce reports use.
pub fn unwrapped(text: Str) -> Str {
  // Otherwise a complaint could be filed under an address that isn't the recipient's.
  tested claim if is_plain(text) { result == text }

  bracketed = unicode.trim(text).strip_suffix(">")?.cut_last('<').1
  unicode.trim(bracketed else text).trim_suffix(".")
}

// Whether this character may wrap an address, separate it from another or hide in it.
fn is_address_syntax(c: Char) -> Bool {
  c is ' ' | '<' | '>' | '(' | ')' | '[' | ']' | ',' | ';' | ':' | '"' | '\\'
    or not unicode.is_printable(c)
    or unicode.is_default_ignorable(c)
}

// Email addresses, in the one spelling that the suppression list knows them by.
import unicode

// An address in its normalized form.
pub type Address = distinct Text where Str(it) == normalized(Str(it)), "isn't normalized"

// An address as a person or another program may give it.
pub type Plain = Text where is_plain(it), "must be like ann@example.com"

// Lowercases the domain, which is what follows the last @. Text without an @ has no domain.
pub fn normalized(text: Str) -> Text {
  claim every at in 0..text.size {
    if text[at] == '@' and not text.bytes[at + 1..].has('@') {
      result == text.bytes[..at + 1] + unicode.lowered(text.bytes[at + 1..])
    }
  }

  claim if not text.has('@') { result == text }

  at = text.find_last('@') else return text
  text[..at + 1] + unicode.lower(text[at + 1..])
}

pub proof fn normalizing_twice_changes_nothing(text: Str) {
  claim normalized(normalized(text)) == normalized(text)
}

pub fn normalize(text: Str) -> Address {
  claim Str(result) == normalized(text)

  Address(normalized(text))
}

// Whether this is one mailbox and nothing more, as in ann@example.com. A provider may deliver
// "Ann <ann@example.com>" or "ann@example.com." to Ann too, though the list has neither spelling.
pub fn is_plain(text: Str) -> Bool {
  (local, some(domain)) = text.cut('@') else return false
  not local.is_empty()
    and not domain.has('@')
    and domain.split('.').all(label => not label.is_empty())
    and not text.chars.any(c => is_separator(c) or is_invisible(c))
}

// Returns the mailboxes in a spelling such as "rfc822; ann@example.com" or
// "Ann <ann@example.com>, Bob <bob@example.com>", which bounce reports use.
pub fn mailboxes(text: Str) -> List<Str> {
  // Otherwise a complaint could be filed under an address that isn't the recipient's.
  tested claim if is_plain(text) { result == [text] }

  var pieces = unicode.split_where(text, is_separator)
  for edit piece in pieces { piece = piece.trim_suffix(".") }
  pieces.retain(is_plain)
  pieces
}

// Returns the addresses that an event for this text counts for, which are its mailboxes,
// normalized.
pub fn named_in(text: Str) -> List<Address> {
  claim every subject: Address { result.has(subject) == is_named_in(subject, text) }
  claim result.is_empty() == mailboxes(text).is_empty()

  mailboxes(text).map(mailbox => normalize(mailbox))
}

pub spec fn is_named_in(subject: Address, text: Str) -> Bool {
  any mailbox in mailboxes(text) { Str(subject) == normalized(mailbox) }
}

// Whether this character may wrap an address, or separate it from another.
fn is_separator(c: Char) -> Bool {
  c.is_space() or c is '<' | '>' | '(' | ')' | '[' | ']' | ',' | ';' | ':' | '"' | '\\'
}

fn is_invisible(c: Char) -> Bool {
  not unicode.is_printable(c) or unicode.is_default_ignorable(c)
}

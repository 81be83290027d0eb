test "the domain is lowercased and the local part is left alone" {
  expect normalize("Ann.Lee+News@Example.COM") == "Ann.Lee+News@example.com"
  expect normalize("JÖRG@BÜCHER.example") == "JÖRG@bücher.example"
  expect normalize(`"A@B"@Example.com`) == `"A@B"@example.com`
}

test "text with no domain is left alone" {
  expect normalize("") == ""
  expect normalize("Ann") == "Ann"
  expect normalize("Ann@") == "Ann@"
}

test "an Address can't hold another spelling" { expect Address.of("ann@Example.com") is none }

test "any text can be normalized, and then stays as it is" (local: Text, domain: Text) {
  once = normalize("{local}@{domain}")
  expect Str(once).starts_with("{local}@")
  expect normalize(Str(once)) == once
}

test "ordinary addresses are plain" {
  expect is_plain(each("ann@example.com", "O'Neil+a.b@Example.COM", "jörg@bücher.example", "a@b"))
}

test "other ways to write a mailbox aren't plain" {
  expect not is_plain(
    each(
      "",
      "ann",
      "@example.com",
      "ann@",
      "ann@example.com.",
      "ann@@example.com",
      " ann@example.com",
      "ann@example.com\n",
      "ann@example.com\u{a0}",
      "ann@exam\u{200b}ple.com",
      "<ann@example.com>",
      "ann@example.com(Ann)",
      "bob,ann@example.com",
      `"ann"@example.com`,
    )
  )
}

test "an address with an invisible character isn't plain, even if Unicode calls that printable" {
  // These are a grapheme joiner, a Hangul filler and two variation selectors.
  hidden = each("\u{34f}", "\u{3164}", "\u{fe0f}", "\u{e0100}")
  expect not is_plain(
    each("ann@example.com{hidden}", "ann@exam{hidden}ple.com", "{hidden}ann@example.com")
  )
}

test "a wrapped address is unwrapped" {
  wrapped = each(
    "Ann@example.com",
    " Ann@example.com\r\n",
    "<Ann@example.com>",
    "Ann Lee <Ann@example.com> ",
    "Ann@example.com.",
    "<Ann@example.com>.",
    "Ann@example.com (Ann)",
    "rfc822; Ann@example.com",
  )
  expect mailboxes(wrapped) == ["Ann@example.com"]
}

test "unwrapping leaves a plain address alone, whatever it starts or ends with" {
  for code in 0..=0x3000 {  // The last of Unicode's spaces is U+3000.
    c = Char.of(u32(code)) else continue
    for text in ["{c}ann@example.com", "ann@example.com{c}", "{c}ann@example.com>"] {
      if is_plain(text) { expect mailboxes(text) == [text] }
    }
  }
}

test "a plain address is still plain once it's normalized, so no export leaves it out" {
  for code in 0..=0x1ffff {  // No later character has a lowercase form.
    c = Char.of(u32(code)) else continue
    expect is_plain("ann@a{c}") == is_plain(normalized("ann@a{c}"))
  }
}

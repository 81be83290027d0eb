import ./suppressions { Event }

fn queued(recipients: Str) -> Text {
  `{"from":"news@team.example","subject":"Hi","body":"News","recipients":[` + recipients + "]\}"
}

fn after_complaint_from_ann(recipients: Str, copies: List<Address> = []) -> Text {
  var list = Suppressions.new()
  list.merge(Event { kind: :complaint, address: "ann@example.com", at: Moment.epoch() })
  json.encode(parse(queued(recipients)).filter(list).with_copies(copies, list))
}

test "a suppressed address is taken out, however its domain is written" {
  expect after_complaint_from_ann(`"cat@example.com","ann@EXAMPLE.com","bob@example.com"`)
    == queued(`"cat@example.com","bob@example.com"`)
}

test "each recipient is submitted once, in normalized form" {
  expect after_complaint_from_ann(`"Bob@Example.com","bob@example.com","Bob@example.COM"`)
    == queued(`"Bob@example.com","bob@example.com"`)
}

test "a batch may end up empty" {
  expect after_complaint_from_ann(each("", `"ann@example.com"`)) == queued("")
}

test "a recipient that could slip past the filter is refused" {
  hidden =
    each(`"Ann <ann@example.com>"`, `"bob@example.com,ann@example.com"`, `"ann@example.com "`)
  expect parse(queued(`"bob@example.com",` + hidden)) fails json.Error { path: "recipients[1]", .. }
}

test "an unknown field is refused" {
  with_cc = queued("").replace(`"body"`, `"cc":["ann@example.com"],"body"`)
  expect parse(with_cc) fails json.Error { .. }
}

test "copies follow the batch's own recipients, in the order given" {
  expect after_complaint_from_ann(`"cat@example.com"`, ["dan@example.com", "bob@example.com"])
    == queued(`"cat@example.com","dan@example.com","bob@example.com"`)
}

test "a suppressed address gets no copy, whether or not it's in the batch" {
  recipients = each(`"bob@example.com"`, `"ann@example.com","bob@example.com"`)
  expect after_complaint_from_ann(recipients, ["ann@example.com", "dan@example.com"])
    == queued(`"bob@example.com","dan@example.com"`)
}

test "an address keeps its first place, and isn't added again" {
  copies: List<Address> = [
    "eve@example.com", "bob@example.com", "dan@example.com", "eve@example.com",
  ]
  expect after_complaint_from_ann(`"bob@Example.com","cat@example.com"`, copies)
    == queued(`"bob@example.com","cat@example.com","eve@example.com","dan@example.com"`)
}

test "a batch with nobody left gets no copies" {
  expect after_complaint_from_ann(each("", `"ann@example.com"`), ["dan@example.com"]) == queued("")
}

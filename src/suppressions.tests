fn event(kind: EventKind, text: Str) -> Event {
  Event { kind, address: address.normalize(text), at: Moment.epoch() }
}

test "events are merged by normalized address" {
  var list = Suppressions.new()
  list.merge(event(:complaint, "ann@EXAMPLE.com"))
  list.merge(event(:unsubscribe, "ann@Example.Com"))
  expect list.history(address.normalize("ann@example.com")).reason() == :complaint
  expect not list.suppresses(address.normalize("Ann@example.com"))
  expect not list.suppresses(address.normalize("bob@example.com"))
}

test "a sign-up is for one address" {
  var list = Suppressions.new()
  list.merge(event(:unsubscribe, "ann@example.com"))
  list.merge(event(:unsubscribe, "bob@example.com"))
  list.sign_up(address.normalize("ann@example.com"), Moment.epoch() + 1s)
  expect not list.suppresses(address.normalize("ann@example.com"))
  expect list.suppresses(address.normalize("bob@example.com"))
}

test "a list reads back from JSON" (events: List<(EventKind, Text)>) {
  var list = Suppressions.new()
  for (kind, text) in events { list.merge(event(kind, text)) }
  expect json.decode<Suppressions>(json.encode(list)) == list
}

test "a sign-up is saved under the name that it has always had" {
  var list = Suppressions.new()
  list.sign_up(address.normalize("ann@example.com"), Moment.epoch())
  expect json.encode(list).contains(`"resubscribed_at":"1970-01-01T00:00:00.000Z"`)
}

test "an entry that no lookup would find is refused" {
  expect json.try_decode<Suppressions>(`{"histories":{"ann@example.com":{}}}`) is not none
  expect json.try_decode<Suppressions>(`{"histories":{"ann@EXAMPLE.com":{}}}`) is none
}

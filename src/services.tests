fn answered(status: u16) -> web.SendResult { :response(web.Response { status }) }

test "of all statuses, only a 4xx is a refusal" {
  for status in 200..=599 {
    expect is_refusal(answered(u16(status))) == (status / 100 == 4)
  }
}

test "a 4xx isn't a refusal if the request had to be sent twice to get it" {
  expect not is_refusal(:response(web.Response { status: 400, maybe_duplicate: true }))
}

test "a try with no answer is a refusal only if it never left" {
  expect is_refusal(:not_sent(:denied)) and is_refusal(:invalid("a bad header"))
  expect not is_refusal(:timed_out) and not is_refusal(:canceled(none))
}

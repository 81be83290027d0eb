fn day(number: Int) -> Moment { Moment.epoch() + 24h * number }

fn after(events: [(EventKind, Int)]) -> History {
  var history = History {}
  for (kind, number) in events { history.merge(kind, day(number)) }
  history
}

fn after_soft_bounces(days: [Int]) -> History {
  after(days.map(number => (EventKind.soft_bounce, number)))
}

test "each reason takes precedence over the ones below it" {
  var history = History {}
  expect history.reason() is none

  history = after_soft_bounces([7, 8, 9])
  expect history.reason() == :repeated_soft_bounces
  history.merge(:unsubscribe, day(3))
  expect history.reason() == :unsubscribe
  history.merge(:hard_bounce, day(2))
  expect history.reason() == :hard_bounce
  history.merge(:complaint, day(1))
  expect history.reason() == :complaint
}

test "soft bounces are repeated when three fall within 30 days" {
  expect after_soft_bounces([1, 2]).reason() is none
  expect after_soft_bounces([1, 2, 2]).reason() is none
  expect after_soft_bounces([1, 2, 32]).reason() is none
  expect after_soft_bounces([1, 2, 31]).reason() == :repeated_soft_bounces
  expect after_soft_bounces([90, 1, 70, 900, 80]).reason() == :repeated_soft_bounces
}

test "the 30 days end to the microsecond, in any year" {
  first = day(each(-719_528, 0, 2_932_866))  // These are in the years 0, 1970 and 9999.
  var history = History { soft_bounces: [first + 1h, first] }
  history.merge(:soft_bounce, first + 720h + 1us)
  expect history.reason() is none

  history = History { soft_bounces: [first + 1h, first] }
  history.merge(:soft_bounce, first + 720h)
  expect history.reason() == :repeated_soft_bounces
}

test "signing up lifts an earlier unsubscribe, and not a later or a simultaneous one" {
  var history = after([(:unsubscribe, 5)])
  history.sign_up(day(each(4, 5)))
  expect history.reason() == :unsubscribe

  history.sign_up(day(6))
  expect history.reason() is none

  history.merge(:unsubscribe, day(5))  // The other feed reports it late.
  expect history.reason() is none

  history.merge(:unsubscribe, day(7))
  expect history.reason() == :unsubscribe
}

test "a sign-up that's recorded first cancels only an unsubscribe from before it" {
  var history = History {}
  history.sign_up(day(5))
  history.merge(:unsubscribe, day(5) - 1us)
  expect history.reason() is none

  history.merge(:unsubscribe, day(5) + each(0us, 1us, 30m))
  expect history.reason() == :unsubscribe
}

test "lifting an unsubscribe uncovers the soft bounces below it" {
  var history = after([(:soft_bounce, 1), (:soft_bounce, 2), (:soft_bounce, 3), (:unsubscribe, 4)])
  history.sign_up(day(5))
  expect history.reason() == :repeated_soft_bounces
}

// ## A model

// Days are multiples of ten, so that ties and the edge of the 30 days are common.
type Tens = Int where 0 <= it <= 6
type Step = event(EventKind, Tens) | sign_up(Tens)

// The rules as README.md words them, applied to every step at once and so in no order.
fn expected_reason(steps: [Step]) -> Reason? {
  if steps.any(step => step is :event(:complaint, _)) { return :complaint }
  if steps.any(step => step is :event(:hard_bounce, _)) { return :hard_bounce }
  for step in steps {
    if step is :event(:unsubscribe, left) and not steps.any(s => s is :sign_up(at) and at > left) {
      return :unsubscribe
    }
  }

  var days = List<Int>()
  for tens in 0..=6 {
    if steps.has(:event(:soft_bounce, tens)) { days.push(tens * 10) }
  }

  for i in 2..days.size {
    if days[i] - days[i - 2] <= 30 { return :repeated_soft_bounces }
  }

  none
}

test "the reason agrees with a model, whatever the order" (drawn: List<Step>, is_mild: Bool) {
  // A complaint or a hard bounce hides everything else, so half of the runs have none.
  steps = drawn.filter(step => not (is_mild and step is :event(:complaint | :hard_bounce, _)))
  var history = History {}
  for index, step in steps {
    match step {
      :event(kind, tens) => history.merge(kind, day(tens * 10))
      :sign_up(tens) => history.sign_up(day(tens * 10))
    }

    expect history.reason() == expected_reason(steps[..index + 1])
  }
}

// Times at the edges of a second and of the 30 days.
type Spell = first_day | last_day
type Second = Int where 0 <= it <= 2

table Fraction | length: Duration {
  whole        | 0s
  least        | 1us
  half         | 500ms
  most         | 999_999us
}

data Report { spell: Spell, second: Second, fraction: Fraction }
type Reports = List<Report> where it.size <= 6

fn Report.offset(self) -> Duration {
  (if @spell is :last_day { 720h } else { 0h }) + 1s * @second + @fraction.length
}

test "soft bounces are repeated when one's 30 days have three different seconds" (
  reports: Reports,
) {
  start = day(each(-719_528, 0, 20_000)) - 1s  // The second of these is just before 1970.
  var history = History {}
  for report in reports { history.merge(:soft_bounce, start + report.offset()) }

  are_three = reports.any(first => {
    within = reports.filter(report => 0s <= report.offset() - first.offset() <= 720h)
    Set.of(within.map(report => (report.spell, report.second))).size >= 3
  })

  expect history.has(:repeated_soft_bounces) == are_three
}

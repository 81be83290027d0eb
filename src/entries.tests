import json
import random

// Days are multiples of ten, so that ties and the edge of the 30 days are common.
type Tens = Int where 0 <= it <= 5
type Person = ann | bob | cat
data Step { person: Person, kind: Kind, tens: Tens }

fn Person.address(self) -> Address { address.normalize("{@name}@example.com") }

fn to_entries(steps: [Step]) -> List<Entry> {
  steps.map(step => {
    Entry { address: step.person.address(), kind: step.kind, at: Moment.epoch() + 240h * step.tens }
  })
}

// Records each step in its turn, as sync and lift do.
fn follow(edit list: Suppressions, steps: [Step]) {
  for Entry { address: subject, kind, at } in to_entries(steps) {
    match kind {
      :event(event) => list.merge(Event { kind: event, address: subject, at })
      :sign_up => list.sign_up(subject, at)
    }
  }
}

fn after(steps: [Step]) -> Suppressions {
  var list = Suppressions.new()
  follow(edit list, steps)
  list
}

fn reasons_for_all(list: Suppressions) -> List<List<Reason>> {
  Person.all.map(person => Reason.all.filter(reason => list.history(person.address()).has(reason)))
}

test "an import counts as its events and sign-ups would, and tallies who differs" (
  earlier: List<Step>,
  rows: List<Step>,
) {
  (was, expected) = (after(earlier), after(earlier + rows))
  var list = after(earlier)
  tally = merge_into(edit list, to_entries(rows))
  expect of(list) == of(expected)

  moves = Person.all.map(who => (was.suppresses(who.address()), expected.suppresses(who.address())))
  expect tally.newly_suppressed == moves.count(move => move == (false, true))
  expect tally.no_longer_suppressed == moves.count(move => move == (true, false))
}

test "someone who leaves and comes back within one import isn't tallied" {
  left = Step { person: :ann, kind: :event(:unsubscribe), tens: 1 }
  back = Step { person: :ann, kind: :sign_up, tens: 2 }
  var list = Suppressions.new()
  expect merge_into(edit list, to_entries([left, back]))
    == Tally { newly_suppressed: 0, no_longer_suppressed: 0 }
}

test "repeating an import or reordering its rows gives the same list, byte for byte" (
  earlier: List<Step>,
  rows: List<Step>,
  seed: u64,
) {
  var list = after(earlier), other = after(earlier), shuffled = rows, rng = random.new(seed)
  rng.shuffle(edit shuffled)
  expect merge_into(edit list, to_entries(rows)) == merge_into(edit other, to_entries(shuffled))
  expect json.encode(list) == json.encode(other)

  expect merge_into(edit other, to_entries(rows))
    == Tally { newly_suppressed: 0, no_longer_suppressed: 0 }
  expect json.encode(list) == json.encode(other)
}

test "a list that's restored from an export has the same reasons, whatever comes later" (
  earlier: List<Step>,
  later: List<Step>,
) {
  var original = after(earlier), restored = Suppressions.new()
  _ = merge_into(edit restored, of(original))
  expect reasons_for_all(restored) == reasons_for_all(original)
  for step in later {
    follow(edit original, [step])
    follow(edit restored, [step])
    expect reasons_for_all(restored) == reasons_for_all(original)
  }
}

// Generated sequences of events and commands, compared with a plain model of the rules.
import server/scenarios {
  CommandResult, Peers, checkpoint, peer_address, power_loss, read_file, remove_file, run_command,
  set_peer, write_file,
}
import ./helpers { AnnOrBob, Person, may_be_behind, write_sheet }
import ./servers { World, enqueue, report, with_services }

with scenarios, Peers = World {}

// ## The actions

type People = List<AnnOrBob> where it.size <= 3
type Feed = provider | preferences
type Day = Int where 1 <= it <= 4  // With so few, ties are common.

type Action =
  | complain(Feed, AnnOrBob)
  | bounce_hard(Feed, AnnOrBob)
  | bounce_softly(Feed, AnnOrBob, Day)
  | leave(Feed, AnnOrBob, Day)
  | sign_up(AnnOrBob, Day)
  | leave_by_letter(AnnOrBob, Day)
  | sign_up_by_letter(AnnOrBob, Day)
  | restore_from_export
  | send_to_all
  | send(own: People, copies: People)
  | sync_while_down(Feed)
  | lose_power
  | mislay_list
  | move(Feed)

type Actions = List<Action> where it.size <= 12

// ## The model

// The rules as README.md words them. It knows nothing of runs, pages, cursors or the saved list.
fn may_get_mail(person: Person, past: [Action]) -> Bool {
  var soft_bounce_days = Set<Int>()
  for action in past {
    match action {
      :complain(_, who) | :bounce_hard(_, who) if who == person => return false
      :bounce_softly(_, who, day) if who == person => { soft_bounce_days.add(day) }
      :leave(_, who, day) | :leave_by_letter(who, day) if who == person => {
        has_returned = past.any(other => {
          other is :sign_up(back, at) | :sign_up_by_letter(back, at) and back == who and at > day
        })

        if not has_returned { return false }
      }
      else => {}
    }
  }

  soft_bounce_days.size < 3
}

// What `why`, `lift` and `import` should print on standard error.
fn warning_after(past: [Action]) -> Text {
  latest = past.last_where(
    action => action is :send_to_all
      | :send(_, _)
      | :move(_)
      | :sync_while_down(_)
      | :restore_from_export
  )
  if latest is some(:sync_while_down(_) | :restore_from_export) { may_be_behind } else { "" }
}

// Each of these who may get mail, once, in the order given.
fn reached(people: [Person], past: [Action]) -> List<Text> {
  var addresses = List<Text>()
  for person in people {
    if may_get_mail(person, past) { addresses.push_unique(person.address()) }
  }

  addresses
}

// ## Performing the actions

// A feed that has moved differs only in its URL's query, which is the easiest change to miss.
fn sync_after(past: [Action], options: Str = "") -> CommandResult {
  provider = "{peer_address("provider")}?site={past.count(action => action is :move(:provider))}"
  preferences =
    "{peer_address("preferences")}?site={past.count(action => action is :move(:preferences))}"
  run_command("PROVIDER_URL={provider} PREFERENCES_URL={preferences} sync {options}")
}

fn import_row(address_and_type: Str, day: Day, past: [Action]) {
  write_sheet("letter.csv", ["{address_and_type},2027-02-0{day}T00:00:00Z"])
  run = run_command("import letter.csv")
  expect run.exit_code == 0 and run.stderr == warning_after(past)
}

fn send(own: People, copies: People, past: [Action]) {
  name = "{past.size}.json"
  enqueue(name, own.map(person => "{person.name}@EXAMPLE.com"))
  run = sync_after(past, copies.map(person => "--copy-to {person.name}@Example.com").join(" "))

  submitted = reached(own, past).size
  recipients = if submitted == 0 { [] } else { reached(own + copies, past) }
  expect (Peers.sent.get(name) else []) == recipients

  // The first two numbers add up to the different people in the batch.
  suppressed = Set.of(own).size - submitted
  copied = if copies.is_empty() { "" } else { ", {recipients.size - submitted} copied" }
  stdout = "{name}: {submitted} submitted, {suppressed} suppressed{copied}\n"
  expect run == CommandResult { stdout }
}

fn perform(action: Action, past: [Action]) {
  match action {
    :complain(from, who) => report(from.name, "complaint", "{who.name}@Example.com")
    :bounce_hard(from, who) => report(from.name, "hard_bounce", "<{who.name}@example.com>")
    :bounce_softly(from, who, day) => report(from.name, "soft_bounce", who.address(), day)
    :leave(from, who, day) => report(from.name, "unsubscribe", "{who.name}@example.COM", day)
    :sign_up(who, day) => {
      run = run_command("lift {who.name}@example.com --at 2027-02-0{day}T00:00:00Z")
      expect run.stderr == warning_after(past)
    }
    :leave_by_letter(who, day) => import_row("<{who.name}@Example.com>,unsubscribe", day, past)
    :sign_up_by_letter(who, day) => import_row("{who.name}@Example.com,sign_up", day, past)
    :restore_from_export => {
      backup = run_command("export").stdout
      write_file("backup.csv", backup)
      remove_file("data/suppressions.json")
      expect run_command("import --new backup.csv").exit_code == 0
      expect run_command("export").stdout == backup
    }
    :send_to_all => send([:ann, :bob], [], past)
    :send(own, copies) => send(own, copies, past)
    :sync_while_down(down) => {
      set_peer(down.name, :status(401))
      expect sync_after(past).exit_code == 3
      set_peer(down.name, :ok)
    }
    :move(feed) => {
      // The old server is read for the last time, and the new one has none of its events.
      expect sync_after(past).exit_code == 0
      Peers.feeds[feed.name] = []
    }
    :lose_power => power_loss()
    :mislay_list => if past.has(:send_to_all) {
      list = read_file("data/suppressions.json") else panic("a sync has saved it")
      remove_file("data/suppressions.json")
      since = checkpoint()
      expect sync_after(past).exit_code == 2 and since.outgoing_calls("").is_empty()
      expect read_file("data/suppressions.json") is none
      write_file("data/suppressions.json", list)
    }
  }
}

test "each batch goes to just those whom a model allows" (drawn: Actions, is_mild: Bool) {
  // A complaint or a hard bounce hides everything else, so half of the runs have none.
  var actions =
    drawn.filter(action => not (is_mild and action is :complain(_, _) | :bounce_hard(_, _)))
  actions.push(:send_to_all)
  with_services(() => {
    expect sync_after([]).exit_code == 0
    for index, action in actions {
      perform(action, actions[..index])
      expect run_command("why ann@example.com").stderr == warning_after(actions[..index + 1])
    }
  })
}

// Runs histories of three notebooks on the real server and on a plain model, and compares all that
// anyone can see: of one notebook after each step in it, and of them all at the end.
import json { Json }
import keys
import server/scenarios
import ./model { Closing, Entry, Handover, Hold, Model, Named, Notice, Preview, Shown, Who, Why }
import ./scene { Person, Seat, Trio }

with scenarios
with keys.Keys, KeyChecks = scene.test_keys()

// This picks an entry or a hold by its position, going round if there are too few.
type Pick = Int where 0 <= it < 8

// Which entries a choice names, by their positions, and up to two that it names as threads.
type Wishes { keep: [Bool; 8] = [false; 8], threads: [Pick?; 2] = [none, none] }

type Action =
  | write(Who, is_goal: Bool)
  | reply(Who, Pick)
  | remove(Who, Pick)
  | both_remove(Pick)
  | hold(Pick?)
  | release(Pick)
  | end
  | choose(Who, Wishes)
  | end_and_choose(Who, Wishes)
  | carry(source: Pairing, Pick, Pick)
  | end_and_carry_each(source: Pairing)
  | hand_over
  | hand_to_the_same
  | give_notice
  | lapse
  | wait_a_week
  | end_and_lapse

// The first two share a young person, and the first and the last share a mentor.
type Pairing = mo_yara | nia_yara | mo_zed

type Step = (Pairing, Action)

// ## One notebook

type Book { trio: Trio, model: Model = Model {} }

fn Book.seat(self, who: Who?) -> Seat {
  match who {
    some(:mentor) => @trio.mentor
    some(:young_person) => @trio.young
    none => @trio.coordinator
  }
}

fn Book.entry(self, pick: Pick) -> Entry { @model.entries[pick % @model.entries.size] }

// Each step has a minute to itself, so times are compared by their minute.
fn minute_of(time: Moment) -> Moment { Moment.from_ms(time.ms() / 60_000 * 60_000) }

fn Book.new_entry(self, id: Int, who: Who, kind: Str, text: Str) -> Entry {
  Entry { id, kind, author_id: @seat(who).person.id, text, written_at: minute_of(Clock.now()) }
}

fn Book.write(edit self, who: Who, kind: Str, parent: Entry?) {
  // Texts are by turns just over, at and just under the length of a quote.
  name = "entry {@model.entries.size} of {@trio.young.notebook_id}"
  text = name + "😀".repeat(81 - @model.entries.size % 3 - name.size)
  reply = match parent {
    some(entry) => @seat(who).try_reply(entry.id, text)
    none => @seat(who).try_write(kind, text)
  }

  is_lost = parent is some(entry) and not entry.keepers.has(who)
  expect reply.status() == if is_lost { 404 } else if @model.has_ended { 409 } else { 201 }
  if reply.status() != 201 { return }
  @model.entries.push(Entry {
    ..@new_entry(reply.int_at("id"), who, kind, text),
    parent: parent?.id,
  })
}

fn Book.remove(edit self, who: Who, pick: Pick) {
  entry = @entry(pick)
  expect @seat(who).try_remove(entry.id).status() == if entry.keepers.has(who) { 204 } else { 404 }
  _ = @model.entries[pick % @model.entries.size].keepers.swap_remove(who)
}

fn Book.hold(edit self, entry: Entry?) {
  reply = @trio.coordinator.try_hold(entry?.id)
  is_gone = entry is some(named) and not @model.is_shown(named, none)
  expect reply.status() == if is_gone { 404 } else { 201 }
  if is_gone { return }
  placed_by = @trio.coordinator.person.id
  @model.holds.push(Hold { id: reply.int_at("id"), entry_id: entry?.id, placed_by })
}

fn Book.release(edit self, pick: Pick) {
  if @model.holds.is_empty() { return }
  edit hold = @model.holds[pick % @model.holds.size]
  @trio.coordinator.release(hold.id)
  hold.released_by = hold.released_by else @trio.coordinator.person.id
}

fn Book.end(edit self, who: Who?) {
  @seat(who).end_match()
  @model.has_ended = true
}

// Unless they're careful, they also ask for entries and threads that they don't have.
fn Book.choose(edit self, who: Who, wishes: Wishes, is_careful: Bool) {
  var keep = List<Int>(), threads = List<Int>(), is_theirs = true
  for at, entry in @model.entries {
    if not wishes.keep[at % 8] or (is_careful and not entry.keepers.has(who)) { continue }
    keep.push(entry.id)
    if not entry.keepers.has(who) { is_theirs = false }
  }

  for pick in wishes.threads {
    entry = @entry(pick else continue)
    if is_careful and not @model.can_name_thread(entry, who) { continue }
    threads.push(entry.id)
    if not @model.can_name_thread(entry, who) { is_theirs = false }
  }

  refusal: Str? = if @model.have_chosen.has(who) {
    "already_chosen"
  } else if is_theirs {
    none
  } else {
    "not_yours"
  }

  preview = @seat(who).try_preview(keep, threads)
  expect scene.outcome(preview) == (refusal else "200")
  if refusal is none {
    expect json.decode_strict<Preview>(preview.body) == @model.preview(who, keep, threads)
  }

  outcome = scene.outcome(@seat(who).try_choose(keep, threads))
  expect outcome == if @model.has_ended { refusal else "204" } else { "match_active" }
  if outcome == "204" { @model.choose(who, keep, threads) }
}

fn Book.closing_refusal(self) -> Text? {
  if not @model.has_ended { return "match_active" }
  if @model.have_chosen.has(:mentor) { "already_chosen" } else { none }
}

fn Book.give_notice(edit self) {
  refusal = @closing_refusal()
  expect scene.outcome(@trio.coordinator.post("/notice")) == (refusal else "204")
  if refusal is not none or @model.notice is not none { return }
  due_at = minute_of(Clock.now()) + scene.usual_notice
  @model.notice = Notice { given_by: @trio.coordinator.person.id, due_at }
}

fn Book.lapse(edit self) {
  outcome = scene.outcome(@trio.coordinator.post("/lapse"))
  expect outcome == (@closing_refusal() else match @model.notice {
    some(notice) => if Clock.now() < notice.due_at { "not_due" } else { "204" }
    none => "no_notice"
  })

  if outcome != "204" { return }
  (lapsed_by, lapsed_at) = (@trio.coordinator.person.id, minute_of(Clock.now()))
  @model.notice = @model.notice.map(notice => Notice { ..notice, lapsed_by, lapsed_at })
  @model.choose(:mentor, [], [])
}

fn Book.can_take(self, entry: Entry) -> Bool {
  entry.kind == "goal" and entry.keepers.has(:young_person) and not @model.entries.any(here => {
    here.original == some(entry.id) and here.keepers.has(:young_person)
  })
}

fn Book.carry(edit self, source: Book, ids: [Int]) {
  reply = @trio.young.try_carry(source.trio.young, ids)
  named = source.model.entries.filter(entry => ids.has(entry.id))
  is_own = source.trio.young.person.id == @trio.young.person.id
  is_valid = source.model.has_ended and named.all(entry => @can_take(entry))
  expect reply.status()
    == if @model.has_ended { 409 } else if not is_own { 404 } else if is_valid { 201 } else { 409 }

  if reply.status() != 201 { return }
  for at, goal in named {
    copied = @new_entry(reply.int_at("items.{at}.id"), :young_person, "goal", goal.text)
    @model.entries.push(Entry { ..copied, original: goal.id })
  }
}

data Page is Json { items: List<Shown>, next: Text? }

// Reads a few entries at a time, so that most views take several pages.
fn read_view(seat: Seat) -> List<Shown> {
  var shown = List<Shown>(), after = ""
  loop {
    page = json.decode_strict<Page>(seat.get("/entries?limit=4&after={after}").body)
    shown.append(page.items.map(item => Shown {
      ..copy item,
      written_at: item.written_at.map(minute_of),
    }))

    after = page.next else return shown
  }
}

fn read_notice(seat: Seat) -> Notice? {
  notice = try json.decode_strict<Notice?>(seat.get("").json_at("notice"))
  Notice { ..notice, due_at: minute_of(notice.due_at), lapsed_at: notice.lapsed_at.map(minute_of) }
}

fn read_handovers(seat: Seat) -> List<Handover> {
  items = json.decode_strict<List<Handover>>(seat.get("/handovers?limit=100").json_at("items"))
  items.map(item => Handover { ..copy item, at: minute_of(item.at) })
}

fn Book.check(self) {
  for viewer in [some(Who.mentor), some(:young_person), none] {
    expect read_handovers(@seat(viewer)) == @model.handovers
    expect read_view(@seat(viewer)) == @model.sees(viewer)
    expect read_notice(@seat(viewer))
      == if viewer == some(:young_person) { none } else { @model.notice }
  }

  coordinator = @trio.coordinator
  expect json.decode<List<Hold>>(coordinator.get("/holds").json_at("items")) == @model.holds
  for entry in @model.entries {
    why = coordinator.get("/entries/{entry.id}/why")
    expect why.status() == if @model.is_shown(entry, none) { 200 } else { 404 }
    if why.status() == 200 {
      expect json.decode_strict<Why>(why.body) == @model.why(entry)
    }
  }
}

// ## All of them

type World { books: List<Book>, coordinators: List<Person> }

// Every notebook starts with three threads, so that its few steps have something to act on.
const opening: List<Action> = [
  :write(:young_person, true),
  :reply(:mentor, 0),
  :reply(:young_person, 1),
  :write(:mentor, false),
  :write(:mentor, true),
]

fn World.new() -> World {
  first = scene.new_trio()
  (dev, zed) = (scene.add_person("dev", "coordinator"), scene.add_person("zed", "young_person"))
  second = scene.rematched(first.coordinator, first.young)
  third = scene.matched(dev, first.mentor.person, zed)
  var world = World {
    books: [first, second, third].map(trio => Book { trio }),
    coordinators: [first.coordinator.person, dev],
  }

  for action in opening {
    for pairing in Pairing.all { world.run(pairing, action) }
  }

  world
}

// The young person tries to carry every entry, and only the goals that they keep may arrive.
fn World.end_and_carry_each(edit self, source: Int, target: Int) {
  @books[source].end(:young_person)
  earlier = copy @books[source]
  for entry in earlier.model.entries { @books[target].carry(earlier, [entry.id]) }
}

fn name_of(person: Person) -> Named {
  Named { id: person.id, name: person.client.get("/me").text_at("name") }
}

fn World.hand_over(edit self, at: Int) {
  last = copy @books[at].trio.coordinator
  next = @coordinators[if last.person.id == @coordinators[0].id { 1 } else { 0 }]
  last.hand_to(next)
  @books[at].trio.coordinator.person = next
  @books[at].model.handovers.push(Handover {
    from: name_of(last.person),
    to: name_of(next),
    at: minute_of(Clock.now()),
  })
}

fn World.run(edit self, pairing: Pairing, action: Action) {
  scenarios.move_clock(minute_of(Clock.now()) + 1m - Clock.now())
  at = Int(pairing)
  match action {
    :write(who, is_goal) => @books[at].write(who, if is_goal { "goal" } else { "note" }, none)
    :reply(who, pick) => @books[at].write(who, "reply", @books[at].entry(pick))
    :remove(who, pick) => @books[at].remove(who, pick)
    :both_remove(pick) => for who in Who.all { @books[at].remove(who, pick) }
    :hold(pick) => @books[at].hold(pick.map(position => @books[at].entry(position)))
    :release(pick) => @books[at].release(pick)
    :end => @books[at].end(none)
    :choose(who, wishes) => @books[at].choose(who, wishes, is_careful: false)
    :end_and_choose(who, wishes) => {
      @books[at].end(who)
      @books[at].choose(who, wishes, is_careful: true)
    }
    :carry(source, one, other) => {
      earlier = copy @books[Int(source)]
      @books[at].carry(earlier, [earlier.entry(one).id, earlier.entry(other).id])
    }
    :end_and_carry_each(source) => @end_and_carry_each(Int(source), at)
    :hand_over => @hand_over(at)
    :hand_to_the_same => @books[at].seat(none).hand_to(@books[at].seat(none).person)
    :give_notice => @books[at].give_notice()
    :lapse => @books[at].lapse()
    :wait_a_week => scenarios.move_clock(24h * 7)
    :end_and_lapse => {
      @books[at].end(none)
      @books[at].give_notice()
      scenarios.move_clock(scene.usual_notice)
      @books[at].lapse()
    }
  }

  @books[at].model.forget_unclaimed()
}

data Listed is Json { id: Int, ended_at: Moment? }

fn World.check(self, books: [Book]) {
  people = @coordinators + @books.flat_map(book => Who.all.map(who => book.seat(who).person))
  for book in books {
    book.check()
    members = [book.trio.coordinator, book.trio.mentor, book.trio.young]
    for person in people.filter(each => members.all(seat => seat.person.id != each.id)) {
      for list in ["/entries", "/handovers"] {
        expect person.client.get(book.trio.young.path(list)).status() == 404
      }
    }
  }

  for person in @coordinators {
    theirs = @books.filter(book => book.trio.coordinator.person.id == person.id)
    expect json.decode<List<Closing>>(person.client.get("/closing").json_at("items"))
      == theirs.filter_map(book => book.model.closing(book.trio.coordinator.notebook_id))

    listed = scene.admin().get("/accounts/{person.id}/notebooks").json_at("items")
    expect json.decode_strict<List<Listed>>(listed)
        .map(item => (item.id, item.ended_at is not none))
      == theirs.map(book => (book.trio.coordinator.notebook_id, book.model.has_ended))
  }

  existing = @books.flat_map(book => book.model.sees(none)).sorted_by(entry => entry.id)
  expect scene.stored() == existing.map(entry => copy (entry.text else "-"))
}

fn play(steps: [Step]) {
  scene.with_server(() => {
    var world = World()
    for (pairing, action) in steps {
      world.run(pairing, action)
      world.check([world.books[Int(pairing)]])
    }

    // Whatever has happened, a third mentor gets just the goals that the young person still keeps.
    first = world.books[0].trio
    world.books.push(Book { trio: scene.rematched(first.coordinator, first.young) })
    for source in Pairing.all { world.end_and_carry_each(Int(source), 3) }
    world.check(world.books)
  })
}

type Steps = List<Step> where it.size <= 30

test "the server agrees with a plain model" (steps: Steps) {
  set_time_limit(5m)
  play(steps)
}

test "a goal is carried, held, handed over, destroyed and carried again" {
  set_time_limit(2m)
  play([
    (:nia_yara, :carry(:mo_yara, 0, 4)),  // too early
    (:mo_yara, :end),
    (:mo_zed, :carry(:mo_yara, 0, 4)),  // someone else's
    (:nia_yara, :carry(:mo_yara, 4, 0)),
    (:nia_yara, :reply(:mentor, 5)),
    (:nia_yara, :hold(7)),
    (:nia_yara, :both_remove(5)),
    (:nia_yara, :carry(:mo_yara, 0, 4)),  // One of them is still there.
    (:nia_yara, :carry(:mo_yara, 0, 0)),
    (:nia_yara, :hand_over),
    (:nia_yara, :release(0)),
    (:nia_yara, :hand_over),
    (:nia_yara, :release(0)),
    (:mo_yara, :end_and_choose(:young_person, Wishes {})),
    (:mo_yara, :end_and_choose(:mentor, Wishes { keep: [true; 8] })),
  ])
}

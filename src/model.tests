// Runs generated histories on the real server and on a plain model, and compares all that anyone
// can see after each step. The model is written from SPEC.md, and calls none of the program's code.
import json
import keys
import server/scenarios
import ./scene { Seat }

with scenarios
with keys.Keys, KeyChecks = scene.test_keys()

type Who = mentor | young

// Destroyed entries stay in the model. What exists is worked out afresh from the claims each time.
data Entry { id: Int, parent: Int?, text: Text, is_goal: Bool, keepers: Set<Who> }
data Hold { id: Int, entry: Int? }

data Model {
  entries: List<Entry> = [],
  holds: List<Hold> = [],
  has_ended: Bool = false,
  have_chosen: Set<Who> = Set(),
}

fn Model.top(self, id: Int) -> Int {
  parent = @entries.first_where(entry => entry.id == id)?.parent else return id
  @top(parent)
}

fn Model.holds_on(self, entry: Entry) -> List<Int> {
  covering =
    @holds.filter(hold => hold.entry is none or hold.entry.map(id => @top(id)) == @top(entry.id))
  covering.map(hold => hold.id)
}

// A viewer of none is the coordinator, who reads all the words that exist.
fn Entry.is_readable_by(self, viewer: Who?) -> Bool {
  if viewer is some(who) { @keepers.has(who) } else { @text != "-" }
}

fn Model.is_shown(self, entry: Entry, viewer: Who?) -> Bool {
  entry.is_readable_by(viewer) or not @shown_replies(entry, viewer).is_empty()
}

fn Model.shown_replies(self, entry: Entry, viewer: Who?) -> List<Int> {
  replies = @entries.filter(reply => reply.parent == some(entry.id) and @is_shown(reply, viewer))
  replies.map(reply => reply.id)
}

fn Model.sees(self, viewer: Who?) -> List<Text> {
  shown = @entries.filter(entry => @is_shown(entry, viewer))
  shown.map(entry => if entry.is_readable_by(viewer) { copy entry.text } else { "-" })
}

fn Model.forget_unclaimed(edit self) {
  for at in 0..@entries.size {
    if @entries[at].keepers.is_empty() and @holds_on(@entries[at]).is_empty() {
      @entries[at].text = "-"
    }
  }
}

// This picks an entry or a hold by its position, going round if there are too few.
type Pick = Int where 0 <= it < 8

type Step =
  | write(Who, is_goal: Bool)
  | reply(Who, Pick)
  | remove(Who, Pick)
  | both_remove(Pick)
  | hold(Pick?)
  | release(Pick)
  | end_and_choose(Who, keep: [Bool; 8])

type Steps = List<Step> where it.size <= 14

type World { trio: scene.Trio, model: Model = Model {} }

fn World.seat(self, who: Who) -> Seat {
  if who == :mentor { @trio.mentor } else { @trio.young }
}

fn World.entry(self, pick: Pick) -> Entry { @model.entries[pick % @model.entries.size] }

fn World.write(edit self, who: Who, parent: Entry?, is_goal: Bool) {
  text = "entry {@model.entries.size}"
  reply = match parent {
    some(entry) => @seat(who).try_reply(entry.id, text)
    none => @seat(who).try_write(if is_goal { "goal" } else { "note" }, text)
  }

  is_lost = parent is some(entry) and not entry.keepers.has(who)
  expect reply.status() == if is_lost { 404 } else if @model.has_ended { 409 } else { 201 }
  if reply.status() != 201 { return }
  keepers = Set.of(Who.all)
  @model.entries.push(Entry { id: reply.int_at("id"), parent: parent?.id, text, is_goal, keepers })
}

fn World.remove(edit self, who: Who, pick: Pick) {
  entry = @entry(pick)
  expect @seat(who).try_remove(entry.id).status() == if entry.keepers.has(who) { 204 } else { 404 }
  _ = @model.entries[pick % @model.entries.size].keepers.swap_remove(who)
}

fn World.hold(edit self, entry: Entry?) {
  reply = @trio.coordinator.try_hold(entry?.id)
  is_gone = entry is some(named) and not @model.is_shown(named, none)
  expect reply.status() == if is_gone { 404 } else { 201 }
  if not is_gone {
    @model.holds.push(Hold { id: reply.int_at("id"), entry: entry?.id })
  }
}

fn World.end_and_choose(edit self, who: Who, wishes: [Bool; 8]) {
  @seat(who).end_match()
  @model.has_ended = true

  var keep = List<Int>()
  for at, entry in @model.entries {
    if wishes[at % 8] and entry.keepers.has(who) { keep.push(entry.id) }
  }

  has_chosen = @model.have_chosen.has(who)
  expect @seat(who).try_keep(keep).status() == if has_chosen { 409 } else { 204 }
  if has_chosen { return }
  @model.have_chosen.add(who)
  for edit entry in @model.entries {
    if not keep.has(entry.id) { _ = entry.keepers.swap_remove(who) }
  }
}

fn World.run(edit self, step: Step) {
  match step {
    :write(who, is_goal) => @write(who, none, is_goal)
    :reply(who, pick) => @write(who, @entry(pick), false)
    :remove(who, pick) => @remove(who, pick)
    :both_remove(pick) => for who in Who.all { @remove(who, pick) }
    :hold(pick) => @hold(pick.map(at => @entry(at)))
    :release(pick) => if not @model.holds.is_empty() {
      @trio.coordinator.release(@model.holds.remove(pick % @model.holds.size).id)
    }
    :end_and_choose(who, wishes) => @end_and_choose(who, wishes)
  }

  @model.forget_unclaimed()
}

fn World.check_views(self) {
  for who in Who.all { expect @seat(who).sees() == @model.sees(who) }
  expect @trio.coordinator.sees() == @model.sees(none) and scene.stored() == @model.sees(none)
}

fn World.check_reasons(self) {
  for entry in @model.entries {
    why = @trio.coordinator.get("/entries/{entry.id}/why")
    expect why.status() == if @model.is_shown(entry, none) { 200 } else { 404 }
    if why.status() != 200 { continue }
    expect why.json_at("kept_by").contains(`"mentor"`) == entry.keepers.has(:mentor)
    expect why.json_at("kept_by").contains(`"young_person"`) == entry.keepers.has(:young)
    expect why.json_at("held_by") == json.encode(@model.holds_on(entry))
    expect why.json_at("holds_replies") == json.encode(@model.shown_replies(entry, none))
  }
}

// The young person tries to carry every entry, and only the goals that they keep may arrive.
fn World.check_carrying(self) {
  @trio.young.end_match()
  next = scene.rematched(@trio.coordinator, @trio.young)
  for entry in @model.entries { _ = next.young.try_carry(@trio.young, [entry.id]) }
  goals = @model.entries.filter(entry => entry.is_goal and entry.keepers.has(:young))
  expect next.mentor.sees() == goals.map(goal => copy goal.text)
}

// Every history starts with two threads, so that its few steps have something to act on.
const opening: List<Step> = [
  :write(:young, true),
  :reply(:mentor, 0),
  :reply(:young, 1),
  :write(:mentor, false),
]

test "the server agrees with a plain model" (steps: Steps) {
  set_time_limit(5m)
  scene.with_server(() => {
    var world = World { trio: scene.new_trio() }
    for step in opening { world.run(step) }
    for step in steps {
      world.run(step)
      world.check_views()
    }

    world.check_reasons()
    world.check_carrying()
  })
}

// A plain model of one notebook, for histories.tests. It's written from SPEC.md and NOTES.md, and
// calls none of the program's code.
import json { Json }

pub type Who = mentor | young_person

pub data Entry {
  id: Int,
  parent: Int? = none,
  kind: Text,
  author_id: Int,
  text: Text,
  written_at: Moment,
  original: Int? = none,
  keepers: Set<Who> = Set.of(Who.all),
  is_destroyed: Bool = false,
}

pub data Hold is Json { id: Int, entry_id: Int?, placed_by: Int, released_by: Int? = none }

pub data Notice is Json {
  given_by: Int,
  due_at: Moment,
  lapsed_by: Int? = none,
  lapsed_at: Moment? = none,
}

pub data Named { id: Int, name: Text }
pub data Handover is Json { from: Named, to: Named, at: Moment }

// Destroyed entries stay in the model. What exists is worked out afresh from the claims each time.
pub data Model {
  entries: List<Entry> = [],
  holds: List<Hold> = [],
  has_ended: Bool = false,
  have_chosen: Set<Who> = Set(),
  notice: Notice? = none,
  handovers: List<Handover> = [],
}

fn Model.top(self, id: Int) -> Int {
  parent = @entries.first_where(entry => entry.id == id)?.parent else return id
  @top(parent)
}

fn Model.holds_on(self, entry: Entry) -> List<Int> {
  covering = @holds.filter(hold => {
    hold.released_by is none
      and (hold.entry_id is none or hold.entry_id.map(id => @top(id)) == @top(entry.id))
  })

  covering.map(hold => hold.id)
}

pub fn Model.forget_unclaimed(edit self) {
  for at in 0..@entries.size {
    if @entries[at].keepers.is_empty() and @holds_on(@entries[at]).is_empty() {
      @entries[at].is_destroyed = true
    }
  }
}

pub fn Model.choose(edit self, who: Who, keep: [Int], threads: [Int]) {
  @have_chosen.add(who)
  for at in 0..@entries.size {
    id = @entries[at].id
    if not keep.has(id) and not threads.has(@top(id)) { _ = @entries[at].keepers.swap_remove(who) }
  }
}

// ## What each person is told

// A viewer of none is the coordinator, who reads all the words that exist.
fn Entry.is_readable_by(self, viewer: Who?) -> Bool {
  if viewer is some(who) { @keepers.has(who) } else { not @is_destroyed }
}

pub fn Model.is_shown(self, entry: Entry, viewer: Who?) -> Bool {
  entry.is_readable_by(viewer) or not @shown_replies(entry, viewer).is_empty()
}

fn Model.shown_replies(self, entry: Entry, viewer: Who?) -> List<Int> {
  replies = @entries.filter(reply => reply.parent == some(entry.id) and @is_shown(reply, viewer))
  replies.map(reply => reply.id)
}

pub fn Model.can_name_thread(self, entry: Entry, who: Who) -> Bool {
  entry.kind != "reply" and @is_shown(entry, who)
}

// Every field that an entry may be sent with.
pub data Shown is Json {
  state: Text,
  id: Int,
  parent_id: Int?,
  kind: Text? = none,
  author_id: Int? = none,
  text: Text? = none,
  written_at: Moment? = none,
  is_carried: Bool? = none,
  quote: Text? = none,
}

fn Model.quote(self, reply: Entry, viewer: Who?) -> Text? {
  answered = try @entries.first_where(entry => some(entry.id) == reply.parent)
  if not answered.is_readable_by(viewer) { return none }

  var quote = ""
  for at, char in answered.text.char_list() {
    if at == 80 { return quote + "\u{2026}" }
    quote.push_char(char)
  }

  quote
}

pub fn Model.sees(self, viewer: Who?) -> List<Shown> {
  @entries.filter(entry => @is_shown(entry, viewer)).map(entry => {
    if not entry.is_readable_by(viewer) {
      return Shown { state: "placeholder", id: entry.id, parent_id: entry.parent }
    }

    Shown {
      state: "whole",
      id: entry.id,
      parent_id: entry.parent,
      kind: entry.kind,
      author_id: entry.author_id,
      text: entry.text,
      written_at: entry.written_at,
      is_carried: entry.original is not none,
      quote: @quote(entry, viewer),
    }
  })
}

pub data Preview is Json {
  keeps: List<Int>,
  gives_up: List<Int>,
  goals_given_up: List<Int>,
  placeholders: List<Int>,
}

// Makes the choice in a copy, and compares the person's views.
pub fn Model.preview(self, who: Who, keep: [Int], threads: [Int]) -> Preview {
  var after = copy self
  after.choose(who, keep, threads)
  after.forget_unclaimed()
  keeps = after.sees(who).filter(entry => entry.state == "whole").map(entry => entry.id)
  lost = @sees(who).filter(entry => entry.state == "whole" and not keeps.has(entry.id))
  Preview {
    keeps,
    gives_up: lost.map(entry => entry.id),
    goals_given_up: lost.filter(entry => entry.kind == some("goal")).map(entry => entry.id),
    placeholders: after.sees(who).filter(entry => entry.state != "whole").map(entry => entry.id),
  }
}

pub data Keeper { party: Who, because: Text }

pub data Why is Json {
  state: Text,
  kept_by: List<Keeper>,
  held_by: List<Int>,
  holds_replies: List<Int>,
}

fn Model.because(self, who: Who) -> Text {
  if @have_chosen.has(who) { return "chose_to_keep" }
  if @has_ended { "has_not_chosen_yet" } else { "match_is_active" }
}

pub fn Model.why(self, entry: Entry) -> Why {
  keepers = Who.all.filter(who => entry.keepers.has(who))
  Why {
    state: if entry.is_destroyed { "placeholder" } else { "whole" },
    kept_by: keepers.map(party => Keeper { party, because: @because(party) }),
    held_by: @holds_on(entry),
    holds_replies: @shown_replies(entry, none),
  }
}

pub data Closing is Json {
  id: Int,
  waiting_for: List<Who>,
  holds: List<Int>,
  only_held: Int,
  lapse_would_destroy: Int,
}

fn Model.count_words(self) -> Int { @entries.count(entry => not entry.is_destroyed) }

// The notebook's item in the worklist, if it has one. This tries the lapse in a copy.
pub fn Model.closing(self, id: Int) -> Closing? {
  waiting_for = Who.all.filter(who => not @have_chosen.has(who))
  holds = @holds.filter(hold => hold.released_by is none).map(hold => hold.id)
  if not @has_ended or (waiting_for.is_empty() and holds.is_empty()) { return none }

  var lapsed = copy self
  if waiting_for.has(:mentor) { lapsed.choose(:mentor, [], []) }
  lapsed.forget_unclaimed()
  Closing {
    id,
    waiting_for,
    holds,
    only_held: @entries.count(entry => entry.keepers.is_empty() and not entry.is_destroyed),
    lapse_would_destroy: @count_words() - lapsed.count_words(),
  }
}

// A notebook as it's stored, and what can be told from that alone.
import error
import sql { Row }
import ./retention { Party, Viewer }

// Each match has one notebook, and this row stands for both. It isn't Json, since the young person
// mustn't be sent its notice.
pub data Notebook is Row {
  id: Int,
  mentor_id: Int,
  young_person_id: Int,
  coordinator_id: Int,
  started_at: Moment,
  ended_at: Moment?,
  has_mentor_chosen: Bool,
  has_young_person_chosen: Bool,
  notice_given_by: Int?,
  notice_due_at: Moment?,
  lapsed_by: Int?,
  lapsed_at: Moment?,
}

pub fn Notebook.viewer(self, id: Int) -> Viewer? {
  // Nobody acts for another person's side, and a stranger has no part at all.
  claim if result == some(:participant(:mentor)) { id == @mentor_id }
  claim if result == some(:participant(:young_person)) { id == @young_person_id }
  claim if result == some(:coordinator) { id == @coordinator_id }
  claim (result is none) == not [@mentor_id, @young_person_id, @coordinator_id].has(id)

  if id == @mentor_id { return :participant(:mentor) }
  if id == @young_person_id { return :participant(:young_person) }
  if id == @coordinator_id { :coordinator } else { none }
}

pub fn Notebook.has_chosen(self, party: Party) -> Bool {
  claim if party == :mentor { result == @has_mentor_chosen }
  claim if party == :young_person { result == @has_young_person_chosen }

  match party {
    :mentor => @has_mentor_chosen
    :young_person => @has_young_person_chosen
  }
}

pub fn Notebook.check_ended(self) {
  if @ended_at is none {
    fail error.conflict("The match hasn't ended.", code: "match_active")
  }
}

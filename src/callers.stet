// The kinds of caller that a handler can ask for, as its first parameter. Each role has a kind that
// only reads, and one that writes, which takes its locks first.
//
// | Who                            | Reads              | Writes             |
// | Any coordinator                | ReadingCoordinator | WritingCoordinator |
// | Any of a notebook's three      | Reader             | Writer             |
// | Its mentor or its young person | ReadingParticipant | WritingParticipant |
// | Its own coordinator            | ReadingOverseer    | WritingOverseer    |
import error
import server/db { Tx }
import server/http { SignedIn }
import server/verbs
import ./access
import ./notebook_row { Notebook }
import ./retention { Party, Viewer }
import ./sign_in { Role, User }
import ./turns

// ## Any coordinator, whichever notebooks they oversee

fn check_coordinates(caller: SignedIn<User>) {
  if caller.role != Int(Role.coordinator) { fail error.forbidden() }
}

pub check ReadingCoordinator { pub readonly caller: SignedIn<User> }

pub ReadingCoordinator is verbs.Caller<User> {
  checks = ["coordinator"]
  may_write = false
  fn admit(take by: SignedIn<User>, _: (), edit _tx: Tx) -> ReadingCoordinator {
    check_coordinates(by)
    ReadingCoordinator { caller: by }
  }
}

pub check WritingCoordinator { pub readonly caller: SignedIn<User> }

pub WritingCoordinator is verbs.Caller<User> {
  checks = ["coordinator"]
  fn admit(take by: SignedIn<User>, _: (), edit tx: Tx) -> WritingCoordinator {
    check_coordinates(by)
    sign_in.lock_token(edit tx, by)
    WritingCoordinator { caller: by }
  }
}

pub fn WritingCoordinator.id(self) -> Int { @caller.id.account_id }

// ## Any of a notebook's three people

pub data InNotebook { notebook_id: Int }

// One of the three people of the notebook in the path. To anyone else, it doesn't exist.
pub check Reader { pub readonly notebook: Notebook, pub readonly viewer: Viewer }

// Whether the notebook's own row gives this reader's part to the person who signed in.
pub spec fn Reader.is_seat_of(self, caller: SignedIn<User>) -> Bool {
  caller.id.account_id == match @viewer {
    :participant(:mentor) => @notebook.mentor_id
    :participant(:young_person) => @notebook.young_person_id
    :coordinator => @notebook.coordinator_id
  }
}

fn reader_of(found: Notebook?, id: Int) -> Reader {
  notebook = error.found(found)
  viewer = error.found(notebook.viewer(id))
  Reader { notebook, viewer }
}

fn open(edit tx: Tx, caller: SignedIn<User>, notebook_id: Int) -> Reader {
  claim if succeeds { result.is_seat_of(caller) }

  reader_of(tx.find<Notebook>(access.own_notebooks(caller), notebook_id), caller.id.account_id)
}

pub Reader is verbs.Caller<User> {
  checks = ["in_notebook"]
  may_write = false
  fn admit(take by: SignedIn<User>, path: InNotebook, edit tx: Tx) -> Reader {
    open(edit tx, by, path.notebook_id)
  }
}

// A Reader who holds the notebook's lock until the commit. Rows in a notebook can only be written
// through one, so its changes take turns, and what each has checked is still true when it commits.
pub check Writer { pub readonly reader: Reader }

pub fn Writer.notebook(self) -> Notebook { @reader.notebook }

fn lock(edit tx: Tx, caller: SignedIn<User>, notebook_id: Int) -> Writer {
  claim if succeeds { result.reader.is_seat_of(caller) }

  notebooks = access.notebooks_to_lock(caller)
  found = turns.wait_for(edit tx, same => {
    sign_in.lock_token(edit same, caller)
    same.one<Notebook>("select * from {notebooks} where id = {notebook_id} for update")
  })

  Writer { reader: reader_of(found, caller.id.account_id) }
}

pub Writer is verbs.Caller<User> {
  checks = ["in_notebook"]
  fn admit(take by: SignedIn<User>, path: InNotebook, edit tx: Tx) -> Writer {
    lock(edit tx, by, path.notebook_id)
  }
}

// ## The mentor and the young person

fn party_of(reader: Reader) -> Party {
  claim if succeeds { reader.viewer == :participant(result) }

  :participant(party) = reader.viewer else fail error.forbidden()
  party
}

// A Reader who is the mentor or the young person.
pub check ReadingParticipant { pub readonly reader: Reader, pub readonly party: Party }

pub ReadingParticipant is verbs.Caller<User> {
  checks = ["in_notebook", "participant"]
  may_write = false
  fn admit(take by: SignedIn<User>, path: InNotebook, edit tx: Tx) -> ReadingParticipant {
    reader = open(edit tx, by, path.notebook_id)
    ReadingParticipant { reader, party: party_of(reader) }
  }
}

// A Writer who is the mentor or the young person.
pub check WritingParticipant {
  pub readonly writer: Writer,
  pub readonly party: Party,
  pub readonly id: Int,
}

pub WritingParticipant is verbs.Caller<User> {
  checks = ["in_notebook", "participant"]
  fn admit(take by: SignedIn<User>, path: InNotebook, edit tx: Tx) -> WritingParticipant {
    writer = lock(edit tx, by, path.notebook_id)
    WritingParticipant { writer, party: party_of(writer.reader), id: by.id.account_id }
  }
}

pub fn WritingParticipant.reader(self) -> Reader { @writer.reader }
pub fn WritingParticipant.notebook(self) -> Notebook { @writer.notebook() }

pub fn WritingParticipant.check_active(self) {
  if @notebook().ended_at is not none {
    fail error.conflict("The match has ended.", code: "match_ended")
  }
}

// Locks the notebook that a young person is carrying goals from, as well as the one they're in. An
// active notebook is always locked before an ended one, so two of these can't deadlock.
pub fn earlier_match(edit tx: Tx, person: WritingParticipant, notebook_id: Int) -> Reader {
  if person.party != :young_person { fail error.forbidden() }
  person.check_active()

  rows = access.notebooks_to_carry_from(person)
  if error.found(tx.find<Notebook>(rows, notebook_id)).ended_at is none {
    fail error.conflict("The earlier match hasn't ended.", code: "match_active")
  }

  reader_of(
    turns.wait_for(edit tx, same => same.find_for_update<Notebook>(rows, notebook_id)),
    person.id,
  )
}

// ## The notebook's own coordinator

fn check_oversees(reader: Reader) {
  claim if succeeds { reader.viewer == :coordinator }

  if reader.viewer != :coordinator { fail error.forbidden() }
}

// A Reader who is the notebook's coordinator.
pub check ReadingOverseer { pub readonly reader: Reader }

pub fn ReadingOverseer.notebook(self) -> Notebook { @reader.notebook }

pub fn oversee(edit tx: Tx, caller: SignedIn<User>, notebook_id: Int) -> ReadingOverseer {
  reader = open(edit tx, caller, notebook_id)
  check_oversees(reader)
  ReadingOverseer { reader }
}

pub ReadingOverseer is verbs.Caller<User> {
  checks = ["in_notebook", "oversees"]
  may_write = false
  fn admit(take by: SignedIn<User>, path: InNotebook, edit tx: Tx) -> ReadingOverseer {
    oversee(edit tx, by, path.notebook_id)
  }
}

// A Writer who is the notebook's coordinator.
pub check WritingOverseer { pub readonly writer: Writer, pub readonly id: Int }

pub fn WritingOverseer.reader(self) -> Reader { @writer.reader }
pub fn WritingOverseer.notebook(self) -> Notebook { @writer.notebook() }

pub WritingOverseer is verbs.Caller<User> {
  checks = ["in_notebook", "oversees"]
  fn admit(take by: SignedIn<User>, path: InNotebook, edit tx: Tx) -> WritingOverseer {
    writer = lock(edit tx, by, path.notebook_id)
    check_oversees(writer.reader)
    WritingOverseer { writer, id: by.id.account_id }
  }
}

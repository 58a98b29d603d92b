// Who is calling, and which rows they may reach. A statement takes each table from one of these
// functions, so a handler can't forget whose rows they are.

import error
import sql { Row }
import server/db { Tx }
import server/http { SignedIn, Staff }
import server/tables
import server/verbs
import ./notebook_row { Notebook }
import ./retention { Hold, Outline, Party, Viewer }
import ./sign_in { Admin, Role, User }
import ./turns

// ## Accounts

pub type Accounts {}

Accounts is tables.OfMember {
  name = "account"
  member_column = "id"
}

pub data TokenOwner is Row { id: Int, role: Role }

// package.stet keeps this function and the next to sign_in.stet.
pub fn find_token_owner(hash: [u8; 32]) -> TokenOwner? {
  Accounts.whole().find_by_token<TokenOwner>("token_hash", hash)
}

pub fn account_to_lock(caller: SignedIn<User>) -> sql.Writable<Accounts> {
  Accounts.writable(caller.owner())
}

// The admin's own account is left out, so that no stored token can stand in for the setting.
pub fn managed_accounts(admin: Admin) -> sql.Writable<Accounts, sql.Everyone> {
  Accounts.whole().for_staff(admin).where("role <> 'admin'")
}

pub fn own_account(caller: SignedIn<User>) -> sql.Rows<Accounts> {
  Accounts.readable(caller.owner())
}

// Coordinators need everyone's name to make matches. Mentors and young people get 403.
pub fn directory(caller: SignedIn<User>) -> sql.Rows<Accounts> {
  if caller.role < Int(Role.coordinator) { fail error.forbidden() }
  Accounts.whole().shared().read_only()
}

fn check_coordinates(caller: SignedIn<User>) {
  if caller.role != Int(Role.coordinator) { fail error.forbidden() }
}

// Anyone whose role is coordinator, whichever notebooks they oversee.
pub check WritingCoordinator { pub readonly caller: SignedIn<User> }

pub WritingCoordinator is verbs.Caller<User> {
  checks = ["coordinator"]
  fn admit(take by: SignedIn<User>, _: (), edit tx: Tx) -> WritingCoordinator {
    check_coordinates(by)
    sign_in.lock_token(edit tx, by)
    WritingCoordinator { caller: by }
  }
}

pub fn WritingCoordinator.id(self) -> Int { @caller.id.account_id }

// The same for a route that only reads, and so can't lock their token.
pub check ReadingCoordinator { pub readonly caller: SignedIn<User> }

pub ReadingCoordinator is verbs.Caller<User> {
  checks = ["coordinator"]
  may_write = false
  fn admit(take by: SignedIn<User>, _: (), edit _tx: Tx) -> ReadingCoordinator {
    check_coordinates(by)
    ReadingCoordinator { caller: by }
  }
}

// ## Notebooks

pub type Notebooks {}

Notebooks is tables.Shared {
  name = "notebook"
  fixed = ["mentor_id", "young_person_id"]
}

fn notebooks_with(id: Int) -> sql.Writable<Notebooks, sql.Everyone> {
  Notebooks.rows()
    .where_any(["mentor_id = {id}", "young_person_id = {id}", "coordinator_id = {id}"])
}

pub fn own_notebooks(caller: SignedIn<User>) -> sql.Rows<Notebooks> {
  notebooks_with(caller.id.account_id).read_only()
}

pub fn overseen_notebooks(
  coordinator: WritingCoordinator,
) -> sql.Writable<Notebooks, sql.Everyone> {
  Notebooks.rows().restrict_to("coordinator_id = {coordinator.id()}")
}

// Their ended matches in which someone hasn't chosen, or a hold is in force.
pub fn closing_notebooks(coordinator: ReadingCoordinator) -> sql.Rows<Notebooks> {
  Notebooks.rows().read_only().where("""
    coordinator_id = {coordinator.caller.id.account_id} and ended_at is not null
    and (not has_mentor_chosen or not has_young_person_chosen or exists (
      select 1 from {Holds.rows()}
      where hold.notebook_id = notebook.id and hold.released_at is null))
    """)
}

// For a handover, and to find those that need one. The admin has no way to a notebook's entries.
pub fn all_notebooks(_: Admin) -> sql.Writable<Notebooks, sql.Everyone> { Notebooks.rows() }

pub data InNotebook { notebook_id: Int }

// One of the three people of the notebook in the path. To anyone else, it doesn't exist.
pub check Reader { pub readonly notebook: Notebook, pub readonly viewer: Viewer }

// Whether the notebook's own row gives this reader's part to the person who signed in.
pub spec fn Reader.is_seat_of(self, caller: SignedIn<User>) -> Bool {
  caller.id.account_id == match @viewer {
    :participant(:mentor) => @notebook.mentor_id
    :participant(:young_person) => @notebook.young_person_id
    :coordinator => @notebook.coordinator_id
  }
}

fn reader_of(found: Notebook?, id: Int) -> Reader {
  notebook = error.found(found)
  viewer = error.found(notebook.viewer(id))
  Reader { notebook, viewer }
}

fn open(edit tx: Tx, caller: SignedIn<User>, notebook_id: Int) -> Reader {
  claim if succeeds { result.is_seat_of(caller) }

  reader_of(tx.find<Notebook>(own_notebooks(caller), notebook_id), caller.id.account_id)
}

pub Reader is verbs.Caller<User> {
  checks = ["in_notebook"]
  may_write = false
  fn admit(take by: SignedIn<User>, path: InNotebook, edit tx: Tx) -> Reader {
    open(edit tx, by, path.notebook_id)
  }
}

// A Reader who holds the notebook's lock until the commit. Rows in a notebook can only be written
// through one, so its changes take turns, and what each has checked is still true when it commits.
pub check Writer { pub readonly reader: Reader }

pub fn Writer.notebook(self) -> Notebook { @reader.notebook }

fn lock(edit tx: Tx, caller: SignedIn<User>, notebook_id: Int) -> Writer {
  claim if succeeds { result.reader.is_seat_of(caller) }

  id = caller.id.account_id
  found = turns.wait_for(edit tx, same => {
    sign_in.lock_token(edit same, caller)
    same.one<Notebook>("select * from {notebooks_with(id)} where id = {notebook_id} for update")
  })

  Writer { reader: reader_of(found, id) }
}

pub Writer is verbs.Caller<User> {
  checks = ["in_notebook"]
  fn admit(take by: SignedIn<User>, path: InNotebook, edit tx: Tx) -> Writer {
    lock(edit tx, by, path.notebook_id)
  }
}

fn party_of(reader: Reader) -> Party {
  claim if succeeds { reader.viewer == :participant(result) }

  :participant(party) = reader.viewer else fail error.forbidden()
  party
}

// A Reader who is the mentor or the young person.
pub check ReadingParticipant { pub readonly reader: Reader, pub readonly party: Party }

pub ReadingParticipant is verbs.Caller<User> {
  checks = ["in_notebook", "participant"]
  may_write = false
  fn admit(take by: SignedIn<User>, path: InNotebook, edit tx: Tx) -> ReadingParticipant {
    reader = open(edit tx, by, path.notebook_id)
    ReadingParticipant { reader, party: party_of(reader) }
  }
}

// A Writer who is the mentor or the young person.
pub check WritingParticipant {
  pub readonly writer: Writer,
  pub readonly party: Party,
  pub readonly id: Int,
}

pub WritingParticipant is verbs.Caller<User> {
  checks = ["in_notebook", "participant"]
  fn admit(take by: SignedIn<User>, path: InNotebook, edit tx: Tx) -> WritingParticipant {
    writer = lock(edit tx, by, path.notebook_id)
    WritingParticipant { writer, party: party_of(writer.reader), id: by.id.account_id }
  }
}

pub fn WritingParticipant.reader(self) -> Reader { @writer.reader }
pub fn WritingParticipant.notebook(self) -> Notebook { @writer.notebook() }

pub fn WritingParticipant.check_active(self) {
  if @notebook().ended_at is not none {
    fail error.conflict("The match has ended.", code: "match_ended")
  }
}

// Locks the notebook that a young person is carrying goals from, as well as the one they're in. An
// active notebook is always locked before an ended one, so two of these can't deadlock.
pub fn earlier_match(edit tx: Tx, person: WritingParticipant, notebook_id: Int) -> Reader {
  if person.party != :young_person { fail error.forbidden() }
  person.check_active()

  rows = Notebooks.rows().where("young_person_id = {person.id}")
  if error.found(tx.find<Notebook>(rows, notebook_id)).ended_at is none {
    fail error.conflict("The earlier match hasn't ended.", code: "match_active")
  }

  reader_of(
    turns.wait_for(edit tx, same => same.find_for_update<Notebook>(rows, notebook_id)),
    person.id,
  )
}

fn check_oversees(reader: Reader) {
  claim if succeeds { reader.viewer == :coordinator }

  if reader.viewer != :coordinator { fail error.forbidden() }
}

// A Reader who is the notebook's coordinator.
pub check ReadingOverseer { pub readonly reader: Reader }

pub fn ReadingOverseer.notebook(self) -> Notebook { @reader.notebook }

pub fn oversee(edit tx: Tx, caller: SignedIn<User>, notebook_id: Int) -> ReadingOverseer {
  reader = open(edit tx, caller, notebook_id)
  check_oversees(reader)
  ReadingOverseer { reader }
}

pub ReadingOverseer is verbs.Caller<User> {
  checks = ["in_notebook", "oversees"]
  may_write = false
  fn admit(take by: SignedIn<User>, path: InNotebook, edit tx: Tx) -> ReadingOverseer {
    oversee(edit tx, by, path.notebook_id)
  }
}

// A Writer who is the notebook's coordinator.
pub check WritingOverseer { pub readonly writer: Writer, pub readonly id: Int }

pub fn WritingOverseer.reader(self) -> Reader { @writer.reader }
pub fn WritingOverseer.notebook(self) -> Notebook { @writer.notebook() }

pub WritingOverseer is verbs.Caller<User> {
  checks = ["in_notebook", "oversees"]
  fn admit(take by: SignedIn<User>, path: InNotebook, edit tx: Tx) -> WritingOverseer {
    writer = lock(edit tx, by, path.notebook_id)
    check_oversees(writer.reader)
    WritingOverseer { writer, id: by.id.account_id }
  }
}

pub fn locked_notebook(writer: Writer) -> sql.Writable<Notebooks, sql.Everyone> {
  Notebooks.rows().where("id = {writer.notebook().id}")
}

pub fn people_of(reader: Reader) -> sql.Rows<Accounts> {
  notebook = reader.notebook
  ids = [notebook.mentor_id, notebook.young_person_id, notebook.coordinator_id]
  Accounts.whole().shared().where("id = any({ids[..]})").read_only()
}

// ## Handovers

pub type Handovers {}

Handovers is tables.Shared { name = "handover" }

// Only the database writes these, whenever a notebook's coordinator changes.
pub fn handovers_of(reader: Reader) -> sql.Rows<Handovers> {
  Handovers.rows().read_only().where("notebook_id = {reader.notebook.id}")
}

// ## Entries

pub type Entries {}

Entries is tables.Shared {
  name = "entry"
  fixed = ["notebook_id", "parent_id", "top_id"]
}

fn entries_in(notebook: Notebook) -> sql.Writable<Entries, sql.Everyone> {
  Entries.rows().restrict_to("notebook_id = {notebook.id}")
}

// Every entry of the notebook, but none of their words.
pub fn outlines(reader: Reader) -> sql.Rows<Outline> {
  """
    select id, parent_id, thread_id, is_kept_by_mentor, is_kept_by_young_person,
      text is null as is_erased
    from {entries_in(reader.notebook)}
    """
}

// The entries whose words this person may read.
pub fn readable_entries(reader: Reader) -> sql.Rows<Entries> {
  entries_in(reader.notebook).read_only().where(match reader.viewer {
    :participant(:mentor) => "is_kept_by_mentor"
    :participant(:young_person) => "is_kept_by_young_person"
    :coordinator => "text is not null"
  })
}

pub fn writable_entries(writer: Writer) -> sql.Writable<Entries, sql.Everyone> {
  entries_in(writer.notebook())
}

// ## Holds

pub type Holds {}

Holds is tables.Shared {
  name = "hold"
  fixed = ["notebook_id", "entry_id", "thread_id"]
}

fn holds_in(notebook: Notebook) -> sql.Writable<Holds, sql.Everyone> {
  Holds.rows().restrict_to("notebook_id = {notebook.id}")
}

pub fn readable_holds(overseer: ReadingOverseer) -> sql.Rows<Holds> {
  holds_in(overseer.notebook()).read_only()
}

pub fn writable_holds(overseer: WritingOverseer) -> sql.Writable<Holds, sql.Everyone> {
  holds_in(overseer.notebook())
}

// A participant's removal has to respect these, but mustn't show them. So package.stet says which
// modules may call this.
pub fn holds_in_force(edit tx: Tx, reader: Reader) -> List<Hold> {
  holds = holds_in(reader.notebook)
  tx.all<Hold>("select id, thread_id from {holds} where released_at is null order by id")
}

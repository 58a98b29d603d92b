// Which rows each caller may reach. A statement takes each table from one of these functions, so a
// handler can't forget whose rows they are.

import error
import sql { Row }
import server/db { Tx }
import server/http { SignedIn }
import server/tables
import ./callers {
  Reader, ReadingCoordinator, ReadingOverseer, Writer, WritingCoordinator, WritingOverseer,
  WritingParticipant,
}
import ./notebook_row { Notebook }
import ./retention { Hold, Outline }
import ./sign_in { Admin, Role, User }

// ## Accounts

pub type Accounts {}

Accounts is tables.OfMember {
  name = "account"
  member_column = "id"
}

pub data TokenOwner is Row { id: Int, role: Role }

// package.stet keeps this function and the next to sign_in.stet.
pub fn find_token_owner(hash: [u8; 32]) -> TokenOwner? {
  Accounts.whole().find_by_token<TokenOwner>("token_hash", hash)
}

pub fn account_to_lock(caller: SignedIn<User>) -> sql.Writable<Accounts> {
  Accounts.writable(caller.owner())
}

// The admin's own account is left out, so that no stored token can stand in for the setting.
pub fn managed_accounts(admin: Admin) -> sql.Writable<Accounts, sql.Everyone> {
  Accounts.whole().for_staff(admin).where("role <> 'admin'")
}

pub fn own_account(caller: SignedIn<User>) -> sql.Rows<Accounts> {
  Accounts.readable(caller.owner())
}

// Coordinators need everyone's name to make matches. Mentors and young people get 403.
pub fn directory(caller: SignedIn<User>) -> sql.Rows<Accounts> {
  if caller.role < Int(Role.coordinator) { fail error.forbidden() }
  Accounts.whole().shared().read_only()
}

pub fn people_of(reader: Reader) -> sql.Rows<Accounts> {
  notebook = reader.notebook
  ids = [notebook.mentor_id, notebook.young_person_id, notebook.coordinator_id]
  Accounts.whole().shared().where("id = any({ids[..]})").read_only()
}

// ## Notebooks

pub type Notebooks {}

Notebooks is tables.Shared {
  name = "notebook"
  fixed = ["mentor_id", "young_person_id"]
}

pub fn own_notebooks(caller: SignedIn<User>) -> sql.Rows<Notebooks> {
  notebooks_to_lock(caller).read_only()
}

// package.stet keeps this function and the next to callers.stet.
pub fn notebooks_to_lock(caller: SignedIn<User>) -> sql.Writable<Notebooks, sql.Everyone> {
  id = caller.id.account_id
  Notebooks.rows()
    .where_any(["mentor_id = {id}", "young_person_id = {id}", "coordinator_id = {id}"])
}

pub fn notebooks_to_carry_from(
  person: WritingParticipant,
) -> sql.Writable<Notebooks, sql.Everyone> {
  Notebooks.rows().where("young_person_id = {person.id}")
}

// For an insert. A coordinator can only start a match that they oversee themselves.
pub fn notebooks_to_start(
  coordinator: WritingCoordinator,
) -> sql.Writable<Notebooks, sql.Everyone> {
  Notebooks.rows().restrict_to("coordinator_id = {coordinator.id()}")
}

// Their ended matches in which someone hasn't chosen, or a hold is in force.
pub fn closing_notebooks(coordinator: ReadingCoordinator) -> sql.Rows<Notebooks> {
  Notebooks.rows().read_only().where("""
    coordinator_id = {coordinator.caller.id.account_id} and ended_at is not null
    and (not has_mentor_chosen or not has_young_person_chosen or exists (
      select 1 from {Holds.rows()}
      where hold.notebook_id = notebook.id and hold.released_at is null))
    """)
}

// For a handover. The admin has no way to a notebook's entries.
pub fn all_notebooks(_: Admin) -> sql.Writable<Notebooks, sql.Everyone> { Notebooks.rows() }

pub fn overseen_notebooks(admin: Admin, coordinator_id: Int) -> sql.Rows<Notebooks> {
  all_notebooks(admin).read_only().where("coordinator_id = {coordinator_id}")
}

pub fn locked_notebook(writer: Writer) -> sql.Writable<Notebooks, sql.Everyone> {
  Notebooks.rows().where("id = {writer.notebook().id}")
}

// ## Handovers

pub type Handovers {}

Handovers is tables.Shared { name = "handover" }

// Only the database writes these, whenever a notebook's coordinator changes.
pub fn handovers_of(reader: Reader) -> sql.Rows<Handovers> {
  Handovers.rows().read_only().where("notebook_id = {reader.notebook.id}")
}

// ## Entries

pub type Entries {}

Entries is tables.Shared {
  name = "entry"
  fixed = ["notebook_id", "parent_id", "top_id"]
}

fn entries_in(notebook: Notebook) -> sql.Writable<Entries, sql.Everyone> {
  Entries.rows().restrict_to("notebook_id = {notebook.id}")
}

// Every entry of the notebook, but none of their words.
pub fn outlines(reader: Reader) -> sql.Rows<Outline> {
  """
    select id, parent_id, thread_id, is_kept_by_mentor, is_kept_by_young_person,
      text is null as is_erased
    from {entries_in(reader.notebook)}
    """
}

// The entries whose words this person may read.
pub fn readable_entries(reader: Reader) -> sql.Rows<Entries> {
  entries_in(reader.notebook).read_only().where(match reader.viewer {
    :participant(:mentor) => "is_kept_by_mentor"
    :participant(:young_person) => "is_kept_by_young_person"
    :coordinator => "text is not null"
  })
}

pub fn writable_entries(writer: Writer) -> sql.Writable<Entries, sql.Everyone> {
  entries_in(writer.notebook())
}

// ## Holds

pub type Holds {}

Holds is tables.Shared {
  name = "hold"
  fixed = ["notebook_id", "entry_id", "thread_id"]
}

fn holds_in(notebook: Notebook) -> sql.Writable<Holds, sql.Everyone> {
  Holds.rows().restrict_to("notebook_id = {notebook.id}")
}

pub fn readable_holds(overseer: ReadingOverseer) -> sql.Rows<Holds> {
  holds_in(overseer.notebook()).read_only()
}

pub fn writable_holds(overseer: WritingOverseer) -> sql.Writable<Holds, sql.Everyone> {
  holds_in(overseer.notebook())
}

// A participant's removal has to respect these, but mustn't show them. So package.stet says which
// modules may call this.
pub fn holds_in_force(edit tx: Tx, reader: Reader) -> List<Hold> {
  holds = holds_in(reader.notebook)
  tx.all<Hold>("select id, thread_id from {holds} where released_at is null order by id")
}

// Each of a notebook's three people reads their own view of it.
import json { Json }
import sql { Row }
import server/db { Page, Tx }
import server/http
import server/owned
import server/verbs { Verbs }
import ./access
import ./callers { Reader }
import ./entry_rows { Kind }
import ./retention { Outline }
import ./sign_in { User }

pub fn add_routes(edit router: http.Router<User>) {
  router.query("GET /notebooks/:notebook_id/entries", list_entries)
}

data Whole {
  id: Int,
  parent_id: Int?,
  kind: Kind,
  author_id: Int,
  text: Text,
  written_at: Moment,
  is_carried: Bool,
  quote: Text? = none,
}

Whole is Row { skip quote }
Whole is Json { writes_null = true }

data Placeholder { id: Int, parent_id: Int? }
Placeholder is Json { writes_null = true }

type ShownEntry = whole(Whole) | placeholder(Placeholder)

ShownEntry is Json { tag = :member("state") }

// Whether a placeholder is needed can hang on a reply that's many pages later, so each page starts
// from the outline of the whole notebook.
fn list_entries(reader: Reader, edit tx: Tx, paging: owned.Wanted<100>) -> Page<ShownEntry> {
  outlines = access.outlines(reader)
  view = retention.view(entry_rows.load_outlines(edit tx, outlines), reader.viewer)
  page = tx.page<Outline>(outlines.where("id = any({view.shown.keys()})"), "id", paging.page())

  whole_ids = page.items.map(entry => entry.id).filter(id => view.whole.has(id))
  found = tx.all<Whole>("""
    select *, carried_from is not null as is_carried from {access.readable_entries(reader)}
    where id = any({whole_ids})
      and kind is not null and author_id is not null and text is not null and written_at is not null
    """)
  wholes = Map.of(with_quotes(edit tx, reader, found), whole => (whole.id, whole))

  items: List<ShownEntry> = page.items.map(entry => match wholes.get(entry.id) {
    some(whole) => :whole(whole)
    none => :placeholder(Placeholder { id: entry.id, parent_id: entry.parent_id })
  })

  Page { items, next: page.next }
}

// ## Quotes

const quote_length = 80

// The start of an entry's text, with one character more than a quote, to show whether it goes on.
data Opening is Row { id: Int, text: Text }

// Quotes are never stored, and come only from entries that this person can read now. So one can't
// show them what they've removed, or outlast words that were destroyed.
fn with_quotes(edit tx: Tx, reader: Reader, take entries: List<Whole>) -> List<Whole> {
  // An entry is given the quote of its own parent if this reader's openings have that, and
  // otherwise none. Nothing else in it changes.
  claim if succeeds {
    result.size == entries.size and any load_openings(_, asker, _) returned openings {
      asker == reader and every at, entry in result {
        entry == Whole { ..entries[at], quote: entry.quote } and is_quoted_from(entry, openings)
      }
    }
  }

  openings = load_openings(edit tx, reader, entries.filter_map(entry => entry.parent_id))
  for edit entry in entries {
    parent = openings.first_where(opening => entry.parent_id == some(opening.id))
    entry.quote = parent.map(opening => quote_of(opening.text))
  }

  entries
}

spec fn is_quoted_from(entry: Whole, openings: [Opening]) -> Bool {
  match entry.quote {
    some(quote) => any parent in openings {
      entry.parent_id == some(parent.id) and is_quote(quote, parent.text)
    }
    none => every other in openings { entry.parent_id != some(other.id) }
  }
}

spec fn is_quote(quote: Str, text: Str) -> Bool {
  if text.char_count() <= 80 { return quote == text }
  quote.strip_suffix("\u{2026}") is some(start)
    and text.starts_with(start)
    and start.char_count() == 80
}

fn load_openings(edit tx: Tx, reader: Reader, ids: [Int]) -> List<Opening> {
  tx.all<Opening>("""
    select id, left(text, {quote_length + 1}::int) as text from {access.readable_entries(reader)}
    where id = any({ids}) and text is not null
    """)
}

fn quote_of(text: Str) -> Text {
  claim is_quote(result, text)

  if text.char_count() <= quote_length { text } else { "{text.first_chars(quote_length)}…" }
}

// What several routes have in their requests and their replies.
import json { Json }
import sql { Row }

// An entry's text, or a hold's reason.
pub type Words = Text
  where not it.is_blank() and it.char_count() <= 10_000,
    "has to be 1 to 10,000 characters, and not blank"

// A change's reply is stored for a retry, so it has the new row's id and none of its words.
pub data Added is Json, Row { id: Int }

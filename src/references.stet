// Which references are allowed, and which are the same.
import sql
import unicode
import server/db { Tx }
import ./access { Requests }

// The department's own case number, which keeps a request from being logged twice. An accented
// letter counts the same however it's spelt.
pub type Reference = Text
  where 1 <= unicode.nfc(it).char_count() <= 100 and unicode.trim(it) == it,
    "must have 1 to 100 characters, with no space at either end",
    not it.chars.any(c => is_unseen(c)), "can't have a control character, or one that doesn't show"

const blank_in_braille = '\u{2800}'

fn is_unseen(c: Char) -> Bool {
  unicode.category(c) is :control | :format | :line_separator | :paragraph_separator
    or unicode.is_default_ignorable(c)
    or c == blank_in_braille
}

// A reference is stored as it was sent, and matches any Unicode spelling of the same letters.
pub fn with_reference(requests: sql.Rows<Requests>, reference: Str) -> sql.Rows<Requests> {
  requests.where("normalize(reference) = normalize({reference})")
}

// Whether one of these requests has the reference, and isn't withdrawn. Withdrawn ones aren't left
// out in SQL, since that can have Postgres scan all of the index `logged_once`.
pub fn is_taken(edit tx: Tx, requests: sql.Rows<Requests>, reference: Str) -> Bool {
  tx.all<Moment?>("select withdrawn_at from {with_reference(requests, reference)}").has(none)
}

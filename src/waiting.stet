// The waiting clock. It starts when a request is received, and stops at the earliest reply that's
// in the language that was asked for.
import json { Json }
import sql { Row }

pub type Language = welsh | english
pub Language is Json
pub Language is Row

pub type ReplyLanguage = welsh | english | bilingual
pub ReplyLanguage is Json
pub ReplyLanguage is Row

pub data Reply { language: ReplyLanguage, sent_at: Moment }
pub Reply is Json
pub Reply is Row

table is_in_language(reply: ReplyLanguage, asked_for: Language) -> Bool {
  :bilingual | _        => true
  :welsh     | :welsh   => true
  :english   | :english => true
  _          | _        => false
}

// Returns when the clock stopped, given one more reply, or none if it's still running. Replies may
// be logged in any order, so a later one can move that time back.
pub fn answered_after(asked_for: Language, answered_at: Moment?, reply: Reply) -> Moment? {
  spec is_wrong = (asked_for == :welsh and reply.language == :english)
    or (asked_for == :english and reply.language == :welsh)

  // A reply in the wrong language changes nothing.
  claim if is_wrong { result == answered_at }

  // Any other stops the clock, unless it had stopped before that.
  claim if not is_wrong {
    result
      == if answered_at is some(at) and at < reply.sent_at {
        answered_at
      } else {
        some(reply.sent_at)
      }
  }

  if not is_in_language(reply.language, asked_for) { return answered_at }
  min(answered_at else reply.sent_at, reply.sent_at)
}

// The order in which a department logs its replies makes no difference to the resident's wait.
pub proof fn order_is_ignored(asked_for: Language, answered_at: Moment?, a: Reply, b: Reply) {
  claim answered_after(asked_for, answered_after(asked_for, answered_at, a), b)
    == answered_after(asked_for, answered_after(asked_for, answered_at, b), a)
}

// The start of 2000. An earlier time is a blank or a slip, such as 1970, and its wait would swamp
// its category's mean.
const earliest = Moment.from_seconds(946_684_800)

// A department's clock may be a little ahead of ours.
const allowed_skew = 5m

pub fn is_plausible(at: Moment, now: Moment) -> Bool { earliest <= at <= now + allowed_skew }

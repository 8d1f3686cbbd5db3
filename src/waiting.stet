// The waiting clock. It starts when a request is received.
import json { Json }
import sql { Row }

pub type Language = welsh | english
pub Language is Json
pub Language is Row

// The start of 2000. An earlier time is a blank or a slip, such as 1970, and its wait would swamp
// its category's mean.
const earliest = Moment.from_seconds(946_684_800)

// A department's clock may be a little ahead of ours.
const allowed_skew = 5m

pub fn is_plausible(at: Moment, now: Moment) -> Bool { earliest <= at <= now + allowed_skew }

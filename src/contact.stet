// Lets an open screen tell whether it's still in touch with the server. Answers that carry the time
// keep changing even when nobody posts, so silence means that the screen is cut off.
import server/backend { Now, User }

// This is rounded, so that an open screen isn't sent a new answer every second.
pub fn as_of(now: Moment) -> Moment { now.round_down(15s) }

// A page sets its time by this. It isn't for following, since every answer differs.
export query exact_time(_user: User, now: Now) -> Moment { now }

// Only old tabs call this, if they were opened before the notices of changes had the time.
export query server_time(_user: User, now: Now) -> Moment { as_of(now) }

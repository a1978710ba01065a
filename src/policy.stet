// The limits that the pool is held to, as the command line gave them.
import ./helper_time { TimeLimit }

pub type HelperCount = Int where 1 <= it <= 1024
pub type Count = Int where it >= 1

pub data Policy {
  helpers: HelperCount,
  depth: Count,  // how many requests may be outstanding on one helper
  strikes: Count,
  timeout: TimeLimit,
  start_timeout: TimeLimit,
  start_tries: Count,
}

// How many trials in a row may leave a request unread. The slots' own counts don't limit that,
// since slots can take turns to be up. The other slots' helpers may all be on their way out when it
// becomes a suspect, so those don't use up its `start_tries`.
pub fn Policy.miss_limit(self) -> Int {
  claim @start_tries <= result < @start_tries + @helpers

  @start_tries.saturating_add(@helpers - 1)
}

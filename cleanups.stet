// Notices what `tasks.within` and a port's time limit don't: that cleanup work may have been cut
// short.

import tasks

// Whether the 5 s that cleanup work gets after a cancel or a deadline are over. If so, a wait
// inside `as_cleanup` may have ended early, and only the code that waited can tell.
pub fn are_out_of_time() -> Bool { as_cleanup(() => tasks.is_canceled()) }

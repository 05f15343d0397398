// What checking a field or a key comes to.

import ./finding { Finding }

// It's unjudged if some check had too little history. The other checks' findings still stand.
pub data Outcome { findings: List<Finding> = [], is_unjudged: Bool = false }

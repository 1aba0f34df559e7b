// The time for which the daemons run on a new set before it's committed.

pub type Seconds = Int where 1 <= it <= 86_400, "must be from 1 to 86400"

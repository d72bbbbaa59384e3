// The things that are scheduled: a cluster of identical machines, and the jobs that wait for it.

pub type Machines = Int where it >= 1

// A time limit, in minutes.
pub type Limit = Int where it >= 1

pub data Cluster { machines: Machines }

pub data Job { name: Text, owner: Text, machines: Machines, limit: Limit }

// What has become of a finished item.

pub type Verdict = clean | minor | critical

// Why an item is in the queue: it was sampled, or it was recalled.
pub type Action = check | recheck

// An item is `withdrawn` only while it has no audit, since a result counts whenever it comes.
pub type Status = unchecked | queued(Action) | audited(Verdict) | withdrawn

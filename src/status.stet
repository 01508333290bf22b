// What has become of a finished item.

pub type Verdict = clean | minor | critical

// Why an item is in the queue: it was sampled, or it was recalled.
pub type Action = check | recheck

pub type Status = unchecked | queued(Action) | audited(Verdict)

// Moves data entry clerks between full checking and lighter sampling, and recalls unchecked work
// after a critical error. Make a Ladder of the levels and an Office from it, and tell the office of
// each finished item, audit, withdrawal and Plan that's adopted. It uses no files and no clock.
pub module

import ./src/draw
import ./src/ladder
import ./src/office
import ./src/plan
import ./src/status

pub type Percent = ladder.Percent
pub type Level = ladder.Level
pub type Ladder = ladder.Ladder
pub type InvalidLevel = ladder.InvalidLevel
pub type Flaw = ladder.Flaw

pub type Seed = draw.Seed
pub type Plan = plan.Plan
pub type Office = office.Office
pub type Assignment = office.Assignment
pub type ClerkLevel = office.ClerkLevel
pub type QueueEntry = office.QueueEntry
pub type Refusal = office.Refusal

pub type Verdict = status.Verdict
pub type Action = status.Action
pub type Status = status.Status

// The library's front door. Tell an Office of each finished item and each audit as it happens, and
// ask it at any time for the clerks' levels and the queue.
import ./draw { Seed, draw }
import ./ladder { Ladder, Level }
import ./status { Action, Status, Verdict }
import ./track { Track }

// A clerk has a separate level for each task.
pub data Assignment { clerk: Text, task: Text }

pub data ClerkLevel { assignment: Assignment, level: Level, clean_run: Size }
pub data QueueEntry { item: Text, assignment: Assignment, action: Action }

pub table Refusal  | message: Str {
  blank_name       | "a finished item needs an id, a clerk and a task"
  already_finished | "this item has already been finished"
  not_finished     | "this item hasn't been finished"
  already_audited  | "this item has already been audited"
}

Refusal is Shown {
  fn text(self) -> Text { @message }
}

// Where an item's status is kept: the position of its track in `tracks`, and its own in that track.
data Place { track: Size, position: Size }

// Nothing is removed from either map, so positions stay valid and `places` stays in work order.
pub type Office {
  ladder: Ladder,
  seed: Seed,
  tracks: Map<Assignment, Track> = Map(),
  places: Map<Text, Place> = Map(),
}

pub fn Office.new(take ladder: Ladder, take seed: Seed) -> Office { Office { ladder, seed } }

// Records a finished item, and queues it if it's selected.
pub fn Office.finish(edit self, item: Str, assignment: Assignment) {
  if item.is_blank() or assignment.clerk.is_blank() or assignment.task.is_blank() {
    fail Refusal.blank_name
  }

  if @places.has(item) { fail Refusal.already_finished }

  if not @tracks.has(assignment) { @tracks[assignment] = Track(@ladder) }
  index = @tracks.position(assignment) else panic("the track was just added")
  edit track = @tracks.value_at(index)
  @places[item] = Place { track: index, position: track.statuses.size }
  track.finish(draw(@seed, item))
}

// Records an audit's result, however late it is, and whether or not the item was in the queue.
pub fn Office.audit(edit self, item: Str, verdict: Verdict) {
  place = @places.get(item) else fail Refusal.not_finished
  if @status_at(place) is :audited(_) { fail Refusal.already_audited }

  @tracks.value_at(place.track).audit(place.position, verdict)
}

// Returns none for an item that hasn't been finished.
pub fn Office.status(self, item: Str) -> Status? { @status_at(try @places.get(item)) }

// Who finished this item, and on which task.
pub fn Office.assignment(self, item: Str) -> read Assignment? {
  @tracks.key_at((try @places.get(item)).track)
}

fn Office.status_at(self, place: Place) -> Status {
  @tracks.value_at(place.track).statuses[place.position]
}

// Each clerk's level on each task that they've worked on, sorted by clerk and then by task.
pub fn Office.levels(self) -> List<ClerkLevel> {
  var levels = @tracks.map((assignment, track) => ClerkLevel {
    assignment,
    level: track.level(),
    clean_run: track.clean_run(),
  })

  levels.sort_by(row => (row.assignment.clerk[..], row.assignment.task[..]))
  levels
}

// The items to check or recheck. The oldest work comes first, since it holds back the clean runs.
pub fn Office.queue(self) -> List<QueueEntry> {
  @places.filter_map((item, place) => {
    :queued(action) = @status_at(place) else return none
    QueueEntry { item, assignment: @tracks.key_at(place.track), action }
  })
}

// Keeps the summary of a track's items up to date. It's a balanced tree of summaries, so changing
// an item, however old, takes one path through the tree and not a pass over the clerk's history.
import cost
import ./ladder { Ladder }
import ./status { Status }
import ./summary { Summary }

// Short stretches are summed up item by item, which takes far less memory than a node for each.
const block_size = 16

pub type Tally { pub readonly summary: Summary, parts: Parts }

type Parts = block | split(earlier: Tally, later: Tally)

pub spec fn Tally.matches(self, ladder: Ladder, statuses: [Status]) -> Bool {
  @summary.describes(ladder, statuses) and @parts_match(ladder, statuses)
}

// The earlier part is always full and at least as tall as the later, which limits the tree's
// height.
spec fn Tally.parts_match(self, ladder: Ladder, statuses: [Status]) -> Bool {
  :split(earlier, later) = @parts else return statuses.size <= block_size

  earlier.size() < statuses.size <= 2 * earlier.size()
    and earlier.size() == block_size * (1 << earlier.height())
    and later.height() <= earlier.height()
    and earlier.matches(ladder, statuses[..earlier.size()])
    and later.matches(ladder, statuses[earlier.size()..])
}

spec fn Tally.height(self) -> Int {
  claim result >= 0

  if @parts is :split(earlier, _) { earlier.height() + 1 } else { 0 }
}

pub fn Tally.new() -> Tally { Tally { summary: Summary {}, parts: :block } }

fn Tally.size(self) -> Size { @summary.size }

// Counts the last of `statuses`, which has just been added.
pub fn Tally.count_newest(edit self, ladder: Ladder, statuses: [Status]) {
  proved require statuses.size > 0 and @matches(ladder, statuses[..statuses.size - 1])
  claim @matches(ladder, statuses)
  claim cost.steps() <= 2500 + 75 * @height()
  decreases statuses.size

  if @is_full() {
    earlier = replace(edit self, Tally())
    later = Tally { summary: Summary.of(ladder, statuses[earlier.size()..]), parts: :block }
    @parts = :split(earlier, later)
  } else if edit @parts is :split(earlier, later) {
    later.count_newest(ladder, statuses[earlier.size()..])
  }

  @refresh(ladder, statuses)
}

fn Tally.is_full(self) -> Bool {
  match @parts {
    :block => @size() == block_size
    :split(earlier, later) => later.size() == earlier.size()
  }
}

// Changes an item's status, and counts it again.
pub fn Tally.set(
  edit self,
  ladder: Ladder,
  edit statuses: [Status],
  position: Size,
  status: Status,
) {
  proved require position < statuses.size and @matches(ladder, statuses)
  claim statuses == (old statuses).with_item_at(position, status)
  claim @matches(ladder, statuses) and @height() == (old self).height()
  claim cost.steps() <= 2500 + 75 * @height()

  match edit @parts {
    :block => statuses[position] = status
    :split(earlier, later) => {
      middle = earlier.size()
      if position < middle {
        earlier.set(ladder, edit statuses[..middle], position, status)
      } else {
        later.set(ladder, edit statuses[middle..], position - middle, status)
      }
    }
  }

  @refresh(ladder, statuses)
}

// Counts every item again, by another ladder than the `previous` one. The tree keeps its shape.
pub fn Tally.recount(edit self, ladder: Ladder, statuses: [Status], previous: ProofOnly<Ladder>) {
  proved require @matches(previous, statuses)
  claim @matches(ladder, statuses) and @height() == (old self).height()

  if edit @parts is :split(earlier, later) {
    middle = earlier.size()
    earlier.recount(ladder, statuses[..middle], previous)
    later.recount(ladder, statuses[middle..], previous)
  }

  @refresh(ladder, statuses)
}

// Works out this node's summary again, once its parts are right.
fn Tally.refresh(edit self, ladder: Ladder, statuses: [Status]) {
  proved require @parts_match(ladder, statuses)
  claim @matches(ladder, statuses) and @height() == (old self).height()

  @summary = match @parts {
    :block => Summary.of(ladder, statuses)
    :split(earlier, later) =>
      earlier.summary.followed_by(ladder, later.summary, proof_only(statuses))
  }
}

// The position of the last clean audit that comes before this item.
pub fn Tally.last_clean_before(self, ladder: Ladder, statuses: [Status], position: Size) -> Size? {
  proved require position < statuses.size and @matches(ladder, statuses)
  claim summary.is_last(result, statuses[..position], :audited(:clean))
  claim cost.steps() <= 2500 + 75 * @height()

  :split(earlier, later) = @parts else return Summary.of(ladder, statuses[..position]).last_clean
  middle = earlier.size()
  if position < middle {
    return earlier.last_clean_before(ladder, statuses[..middle], position)
  }

  found = later.last_clean_before(ladder, statuses[middle..], position - middle)
  if found is some(at) { middle + at } else { earlier.summary.last_clean }
}

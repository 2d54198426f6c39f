// Where readers have had to wait, for the story's author to see.
//
// A wait that's under way is saved with its reading. It's counted just once because the change that
// counts it also takes it off the reading. There are two such changes:
// - If a command ends the wait, `Session.save_to` counts it as it saves that command.
// - If the connection is gone or has lost its reading, `Readings.abandon_wait` counts the saved
//   one. From then on that connection can save nothing, so it can't count its own copy.
import json { Json }
import server/store
import ./editions { EditionId }
import ./story { Story }
import ./values { Name }

const max_report_lines = 1_000

// How a reader came to a scene.
pub type Entrance = opening | choice(from: Size, index: Size) | update(scene: Size)

// It may be under way, and then `length` is how long it has lasted so far. A stall is a wait that a
// NEED began.
pub data Wait { length: Duration, is_stall: Bool }

data Tally {
  entrance: Entrance,
  arrivals: Int = 0,
  waits: Int = 0,
  abandoned: Int = 0,
  total: Duration = 0s,
  longest: Duration = 0s,
  stalls: Int = 0,
}

spec fn Tally.adds_arrival_to(self, was: Tally) -> Bool {
  @arrivals == was.arrivals + 1 and self == Tally { ..was, arrivals: @arrivals }
}

spec fn Tally.adds_wait_to(self, was: Tally, wait: Wait, was_abandoned: Bool) -> Bool {
  @entrance == was.entrance
    and @arrivals == was.arrivals
    and @waits == was.waits + 1
    and @abandoned == was.abandoned + (if was_abandoned { 1 } else { 0 })
    and @stalls == was.stalls + (if wait.is_stall { 1 } else { 0 })
    and @total == was.total + wait.length
    and @longest == max(was.longest, wait.length)
}

// A key has the parts of an EditionId, and then those of an Entrance.
type TallyKey = (Text, Int, Int, Int)

fn key_of(edition: EditionId, entrance: Entrance) -> TallyKey {
  match entrance {
    :opening => (edition.0, edition.1, -1, -1)
    :choice(from, index) => (edition.0, edition.1, from, index)
    :update(scene) => (edition.0, edition.1, -2, scene)
  }
}

pub type Waits { rows: store.Table<TallyKey, Tally> = store.Table() }

pub Waits is store.Tables

pub fn Waits.new() -> Waits { Waits {} }

spec fn Waits.tally(self, edition: EditionId, entrance: Entrance) -> Tally {
  @rows.row(key_of(edition, entrance)) else Tally { entrance }
}

spec fn Waits.differ_only_at(self, before: Waits, edition: EditionId, entrance: Entrance) -> Bool {
  every id: EditionId {
    every way: Entrance {
      (id == edition and way == entrance) or @tally(id, way) == before.tally(id, way)
    }
  }
}

pub fn Waits.count_arrival(edit self, edition: EditionId, entrance: Entrance) {
  claim @tally(edition, entrance).adds_arrival_to((old self).tally(edition, entrance))
  claim @differ_only_at(old self, edition, entrance)

  @edit_tally(edition, entrance, tally => { tally.arrivals += 1 })
}

pub fn Waits.count_wait(
  edit self,
  edition: EditionId,
  entrance: Entrance,
  wait: Wait,
  was_abandoned: Bool,
) {
  claim @tally(edition, entrance)
    .adds_wait_to((old self).tally(edition, entrance), wait, was_abandoned)
  claim @differ_only_at(old self, edition, entrance)

  @edit_tally(edition, entrance, tally => {
    tally.waits += 1
    if was_abandoned { tally.abandoned += 1 }
    if wait.is_stall { tally.stalls += 1 }
    tally.total += wait.length
    tally.longest = max(tally.longest, wait.length)
  })
}

fn Waits.edit_tally(edit self, edition: EditionId, entrance: Entrance, change: fn(edit Tally)) {
  key = key_of(edition, entrance)
  var tally = @rows.get(key) else Tally { entrance }
  change(edit tally)
  @rows.put(key, tally)
}

pub fn Waits.forget(edit self, edition: EditionId) {
  claim every id: EditionId {
    every way: Entrance {
      id == edition or @tally(id, way) == (old self).tally(id, way)
    }
  }

  _ = @rows.remove_range(:under(edition))
}

// ## The report

data ReportLine is Json {
  scene: Name,
  from: Name?,
  choice: Size?,
  updated: Bool?,
  arrivals: Int,
  waits: Int,
  abandoned: Int,
  stalls: Int,
  total_ms: Int,
  longest_ms: Int,
}

// Returns a line of JSON for each entrance where someone has waited, the worst first.
pub fn Waits.report(self, edition: EditionId, story: Story) -> List<Text> {
  tallies = @rows.all().under(edition).values().filter(tally => tally.waits > 0)
  worst_first = tallies.sorted_by(tally => -tally.total.ms())
  worst_first.first_items(max_report_lines).map(tally => json.encode(tally.report_line(story)))
}

fn Tally.report_line(self, story: Story) -> ReportLine {
  var scene: Size = 0, from: Name? = none, choice: Size? = none, updated: Bool? = none
  match @entrance {
    :opening => {}
    :choice(origin, index) => {
      scene = story.scenes[origin].choices[index].to
      from = story.scenes[origin].name
      choice = index
    }
    :update(landing) => {
      scene = landing
      updated = true
    }
  }

  ReportLine {
    scene: story.scenes[scene].name,
    from,
    choice,
    updated,
    arrivals: @arrivals,
    waits: @waits,
    abandoned: @abandoned,
    stalls: @stalls,
    total_ms: @total.ms(),
    longest_ms: @longest.ms(),
  }
}

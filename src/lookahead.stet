// Explores a few choices ahead of a reader, to guess which assets they'll need.
//
// One walk finds what may be sent, and another scores it. They're kept apart so that the scoring
// can be tuned freely: it decides only the order.
import bitset { BitSet }
import ./story { max_choices_per_scene, Place, Story }

// An asset that's one more choice away is worth this much of what it would be.
const discount = 0.5

// The author's weights count for as much as this many choices by real readers.
const weights_are_worth = 10.0

// Scores tie if they differ by less than this share. Rounding adds up to a hundredth of it at most.
const tie_margin = 0.000_000_001

// What a reader is offered. Bit n of `open` is set if the scene's choice n is open. Readers with
// different menus are counted apart, or a choice that few can make would look unpopular.
pub data Menu { scene: Size, open: Int }

// How many times each choice has been made from one menu.
pub data Picks { counts: [Size; max_choices_per_scene] = [0; max_choices_per_scene] }

pub fn menu_at(story: Story, place: Place) -> Menu {
  var open = 0
  for index in story.open_choices(place) { open |= 1 << index }
  Menu { scene: place.scene, open }
}

// Whether some run of at most `steps` choices, each open when it's made, leads to a scene that uses
// the asset.
pub spec fn may_need(story: Story, place: Place, steps: Int, asset: Size) -> Bool {
  scene = story.scenes.get(place.scene) else return false
  if any file in scene.files { file.asset == asset } { return true }
  steps > 0 and any choice in scene.choices {
    choice.is_open(place.flags)
      and may_need(story, choice.destination(place.flags), steps - 1, asset)
  }
}

// Returns the assets of every scene that's within the story's lookahead, the most pressing first.
pub fn guesses(story: Story, place: Place, picks: fn(Menu) -> Picks) -> List<Size> {
  claim every asset: Size {
    result.has(asset) == may_need(story, place, story.lookahead, asset)
  }

  // Assets are numbered in the order that the manuscript first names them, which breaks a tie.
  spec rank = ranks(scores(story, place, picks))
  claim every later in 0..result.size {
    every earlier in 0..later {
      (rank[result[earlier]], result[earlier]) < (rank[result[later]], result[later])
    }
  }

  var found = BitSet()
  collect(story, place, story.lookahead, edit found)
  ranked = ranks(scores(story, place, picks))
  found.list().sorted_by(asset => ranked[asset])
}

fn collect(story: Story, place: Place, steps: Size, edit found: BitSet) {
  claim terminates
  claim every asset: Size {
    found.has(asset) == ((old found).has(asset) or may_need(story, place, steps, asset))
  }

  scene = story.scenes[place.scene]
  for file in scene.files { found.add(file.asset) }
  if steps == 0 { return }

  for choice in scene.choices {
    if choice.is_open(place.flags) {
      // allow(deep-input): `steps` starts as a Lookahead, which is at most 4.
      collect(story, choice.destination(place.flags), steps - 1, edit found)
    }
  }
}

// ## Scoring

// An asset's score adds up the chances of the routes that need it, each discounted by how far along
// the route it's first needed. So one that several branches share gains from them all.
fn scores(story: Story, place: Place, picks: fn(Menu) -> Picks) -> List<F64> {
  var walk = Walk { scores: List.filled(story.assets.size, 0.0) }
  walk.visit(story, place, story.lookahead, 1.0, picks)
  take walk.scores
}

// Returns each asset's rank, which is 1 for the best score. Equal chances may have been rounded
// differently, and still get the same rank.
fn ranks(worth: [F64]) -> List<Int> {
  var scored = List<Size>()
  for asset, score in worth {
    if score > 0.0 { scored.push(asset) }
  }

  var ranked = List.filled(worth.size, Int.max_value()), rank = 0, level = F64.infinity()
  for asset in scored.sorted_by(asset => -worth[asset]) {
    if worth[asset] < level * (1.0 - tie_margin) {
      rank += 1
      level = worth[asset]
    }

    ranked[asset] = rank
  }

  ranked
}

type Walk { scores: List<F64>, on_route: BitSet = BitSet() }

fn Walk.visit(
  edit self,
  story: Story,
  place: Place,
  steps: Size,
  worth: F64,
  picks: fn(Menu) -> Picks,
) {
  claim terminates

  scene = story.scenes[place.scene]
  var first_needed_here = List<Size>()
  for file in scene.files {
    if @on_route.add(file.asset) {
      @scores[file.asset] += worth
      first_needed_here.push(file.asset)
    }
  }

  if steps > 0 {
    for (index, chance) in chances(story, place, picks(menu_at(story, place))) {
      next = scene.choices[index].destination(place.flags)

      // allow(deep-input): `steps` starts as a Lookahead, which is at most 4.
      @visit(story, next, steps - 1, worth * chance * discount, picks)
    }
  }

  for asset in first_needed_here { @on_route.remove(asset) }
}

// Returns the index of each open choice, with the chance that it's made.
fn chances(story: Story, place: Place, picks: Picks) -> List<(Size, F64)> {
  choices = story.scenes[place.scene].choices
  open = story.open_choices(place)
  total_weight = F64(open.sum(index => choices[index].weight))
  total_picks = F64(open.sum(index => picks.counts[index]))
  open.map(index => {
    expected = weights_are_worth * F64(choices[index].weight) / total_weight
    (index, (expected + F64(picks.counts[index])) / (weights_are_worth + total_picks))
  })
}

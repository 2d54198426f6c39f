// Counts the choices that readers make, so that guesses improve as an edition is read.
import server/store
import ./editions { EditionId }
import ./lookahead { Menu, Picks }

// A scene could have thousands of menus. Any beyond these go by the author's weights alone.
const max_menus_per_scene = 64

// A key has the parts of an EditionId, and then those of a Menu.
pub type Habits { rows: store.Table<(Text, Int, Int, Int), Picks> = store.Table() }

pub Habits is store.Tables

pub fn Habits.new() -> Habits { Habits {} }

pub fn Habits.picks(self, edition: EditionId, menu: Menu) -> Picks {
  @rows.get((edition.0, edition.1, menu.scene, menu.open)) else Picks {}
}

pub fn Habits.count(edit self, edition: EditionId, menu: Menu, choice: Size) {
  key = (edition.0, edition.1, Int(menu.scene), menu.open)
  if not @rows.has(key)
      and @rows.count_under((edition.0, edition.1, key.2)) >= max_menus_per_scene {
    return
  }

  var picks = @picks(edition, menu)
  picks.counts[choice] += 1
  @rows.put(key, picks)
}

pub fn Habits.forget(edit self, edition: EditionId) { _ = @rows.remove_range(:under(edition)) }

// Decides which piece a reader is sent next. Nothing here waits or saves.
import bitset { BitSet }
import ./lookahead { Menu, Picks }
import ./story { are_distinct, Place, SceneFile, Story }
import ./values { piece_size }

// How many pieces may be on their way at once, unconfirmed.
pub type Window = Int where 0 <= it <= 64

pub data Piece { asset: Size, index: Size }

// An asset's lead is enough of it to begin with, and its tail is the rest.
type Section = lead | tail

// The part of a Delivery that outlasts its connection. `confirmed` holds the numbers that pieces
// have in the whole story.
pub data Progress { place: Place = Place {}, confirmed: BitSet = BitSet() }

pub type Delivery {
  pub readonly story: Frozen<Story>,
  pub readonly place: Place,
  pub window: Window = 0,
  confirmed: BitSet,
  guesses: List<Size>,
  in_flight: List<Piece> = [],
  unreadable: BitSet = BitSet(),    // The assets that the disk has failed to give back.
  needed: Map<Size, Size> = Map(),  // How many of an asset's first pieces the player has asked for.
}
  // The guesses are never left over from an earlier place.
  claim every asset: Size {
    @guesses.has(asset) == lookahead.may_need(@story.value, @place, @story.lookahead, asset)
  }
  // Only a choice changes the reader's place, or reorders their guesses.
  claim every method except [choose] { identical(@place, old @place) and @guesses == old @guesses }
  // A lead never runs past its asset's last piece.
  claim every asset, count in @needed {
    asset < @story.assets.size and (count - 1) * piece_size < @story.assets[asset].size
  }
  // Only the reader's asking lengthens a lead, and only a choice undoes that.
  claim every method except [need, choose] { identical(@needed, old @needed) }
  // Only a failed read makes it give up on an asset, and only a choice makes it try again.
  claim every method except [give_up, choose] { identical(@unreadable, old @unreadable) }
  // Nothing takes back a confirmation.
  claim every method {
    identical(@story, old @story) and every number: Size {
      if (old @confirmed).has(number) { @confirmed.has(number) }
    }
  }

pub fn Delivery.new(
  story: Frozen<Story>,
  progress: Progress,
  picks: fn(Menu) -> Picks,
) -> Delivery {
  // A connection starts just where the last one left off, with nothing on its way or given up on.
  claim identical(result.story, story) and identical(result.place, progress.place)
  claim identical(result.confirmed, progress.confirmed)
  claim result.in_flight.is_empty() and every asset: Size { not result.unreadable.has(asset) }
  claim result.has_authors_leads()
  claim result.guesses == lookahead.guesses(story.value, progress.place, picks)

  Progress { place, confirmed } = progress
  Delivery { story, place, confirmed, guesses: lookahead.guesses(story.value, place, picks) }
}

pub fn Delivery.progress(self) -> Progress {
  claim identical(result.place, @place) and identical(result.confirmed, @confirmed)

  Progress { place: @place, confirmed: @confirmed }
}

fn Delivery.number_of(self, piece: Piece) -> Size {
  @story.assets[piece.asset].first_piece + piece.index
}

fn Delivery.is_confirmed(self, piece: Piece) -> Bool { @confirmed.has(@number_of(piece)) }

fn Delivery.lead_count(self, asset: Size) -> Size {
  authors = @story.assets[asset].lead_count()
  if @needed.is_empty() { return authors }  // This saves a lookup for each of thousands of guesses.
  max(authors, @needed.get(asset) else 0)
}

fn Delivery.has_asset(self, asset: Size) -> Bool {
  claim result == every piece: Piece { not (piece.asset == asset and @lacks(piece)) }

  for index in 0..@story.assets[asset].piece_count() {
    if not @is_confirmed(Piece { asset, index }) { return false }
  }

  true
}

// Whether the reader has confirmed all of the scene that they're in.
fn Delivery.has_scene(self) -> Bool {
  claim result == @is_scene_complete()

  @story.scenes[@place.scene].files.all(file => @has_asset(file.asset))
}

fn Delivery.has_lead(self, asset: Size) -> Bool {
  claim result == every piece: Piece {
    not (piece.asset == asset and @is_lead(piece) and @lacks(piece))
  }

  for index in 0..@lead_count(asset) {
    if not @is_confirmed(Piece { asset, index }) { return false }
  }

  true
}

// Whether they've confirmed enough of it to begin.
pub fn Delivery.has_leads(self) -> Bool {
  claim result == every piece: Piece {
    not (@is_of_scene(piece) and @is_lead(piece) and @lacks(piece))
  }

  @story.scenes[@place.scene].files.all(file => @has_lead(file.asset))
}

// ## Terms for the claims

pub spec fn Delivery.lacks(self, piece: Piece) -> Bool {
  asset = @story.assets.get(piece.asset) else return false
  piece.index * piece_size < asset.size and not @confirmed.has(asset.first_piece + piece.index)
}

spec fn Delivery.have_same_contents(self, one: Piece, other: Piece) -> Bool {
  one.index == other.index
    and @story.assets.get(one.asset)?.checksum == @story.assets.get(other.asset)?.checksum
}

spec fn Delivery.is_of_scene(self, piece: Piece) -> Bool {
  scene = @story.scenes.get(@place.scene) else return false
  any file in scene.files { file.asset == piece.asset }
}

spec fn Delivery.is_in_reach(self, piece: Piece) -> Bool {
  lookahead.may_need(@story.value, @place, @story.lookahead, piece.asset)
}

spec fn Delivery.is_scene_complete(self) -> Bool {
  every piece: Piece { not (@is_of_scene(piece) and @lacks(piece)) }
}

spec fn Delivery.is_sendable(self, piece: Piece) -> Bool {
  @lacks(piece) and not @in_flight.has(piece) and not @unreadable.has(piece.asset)
}

spec fn Delivery.is_authors_lead(self, piece: Piece) -> Bool {
  asset = @story.assets.get(piece.asset) else return false
  piece.index * piece_size < (asset.lead else asset.size)
}

spec fn Delivery.is_lead(self, piece: Piece) -> Bool {
  @is_authors_lead(piece) or piece.index < (@needed.get(piece.asset) else 0)
}

spec fn Delivery.has_authors_leads(self) -> Bool {
  every piece: Piece { @is_lead(piece) == @is_authors_lead(piece) }
}

spec fn Delivery.is_sendable_from(self, asset: Size, section: Section, piece: Piece) -> Bool {
  piece.asset == asset and @is_lead(piece) == (section is :lead) and @is_sendable(piece)
}

spec fn Delivery.has_nothing_to_send(self, asset: Size, section: Section) -> Bool {
  every piece: Piece { not @is_sendable_from(asset, section, piece) }
}

spec fn Delivery.is_next_from(self, asset: Size, section: Section, piece: Piece) -> Bool {
  @is_sendable_from(asset, section, piece) and every other: Piece {
    if @is_sendable_from(asset, section, other) { piece.index <= other.index }
  }
}

spec fn Delivery.is_first_of_asset(self, piece: Piece) -> Bool {
  every other: Piece {
    not (other.asset == piece.asset and other.index < piece.index and @is_sendable(other))
  }
}

spec fn Delivery.is_first_lead_of_scene(self, piece: Piece) -> Bool {
  scene = @story.scenes.get(@place.scene) else return false
  any at in 0..scene.files.size {
    scene.files[at].asset == piece.asset
      and every earlier in 0..at { @has_nothing_to_send(scene.files[earlier].asset, :lead) }
  }
}

spec fn Delivery.is_first_tail_of_scene(self, piece: Piece) -> Bool {
  scene = @story.scenes.get(@place.scene) else return false
  @is_first_tail_among(scene.files, piece)
}

// No piece of their tails has a lower index, or the same index in an earlier file.
spec fn Delivery.is_first_tail_among(self, files: [SceneFile], piece: Piece) -> Bool {
  any at in 0..files.size {
    files[at].asset == piece.asset and every rival in 0..files.size {
      every other: Piece {
        if @is_sendable_from(files[rival].asset, :tail, other) {
          (piece.index, at) <= (other.index, rival)
        }
      }
    }
  }
}

spec fn Delivery.is_first_guess(self, piece: Piece, section: Section) -> Bool {
  any at in 0..@guesses.size {
    @guesses[at] == piece.asset
      and every earlier in 0..at { @has_nothing_to_send(@guesses[earlier], section) }
  }
}

// ## What the reader says

// Returns false if the scene has no such choice, or the flags don't allow it.
pub fn Delivery.choose(edit self, index: Size, picks: fn(Menu) -> Picks) -> Bool {
  spec offered = (old @story).scenes[old @place.scene].choices.get(index)
  claim result == (offered is some(made) and made.is_open(old @place.flags))
  claim if result and offered is some(made) {
    identical(@place, made.destination(old @place.flags))
  } else {
    identical(@place, old @place)
  }

  claim if result { @guesses == lookahead.guesses(@story.value, @place, picks) }
  claim if result { @has_authors_leads() } else { identical(@needed, old @needed) }

  // After a choice, all that the reader lacks may be sent, apart from what's on its way.
  claim @in_flight == old @in_flight
  claim if result {
    every piece: Piece {
      @is_sendable(piece) == (@lacks(piece) and not @in_flight.has(piece))
    }
  } else {
    identical(@unreadable, old @unreadable)
  }

  choice = @story.scenes[@place.scene].choices.get(index) else return false
  if not choice.is_open(@place.flags) { return false }

  place = choice.destination(@place.flags)
  @guesses = lookahead.guesses(@story.value, place, picks)
  @place = place
  @needed.clear()
  @unreadable = BitSet()
  true
}

// The piece needn't have been sent, since the reader may have it from an earlier reading.
pub fn Delivery.confirm(edit self, piece: Piece) {
  require piece.index < @story.assets[piece.asset].piece_count()
  claim not @lacks(piece)

  // It counts for those contents wherever the story uses them, and for nothing else.
  claim if are_distinct(@story.assets) {
    every other: Piece {
      @lacks(other) == ((old self).lacks(other) and not @have_same_contents(other, piece))
    }
  }

  @confirmed.add(@number_of(piece))
  @in_flight.retain(other => other != piece)
}

pub fn Delivery.confirm_asset(edit self, asset: Size) {
  claim if are_distinct(@story.assets) {
    every piece: Piece {
      @lacks(piece) == ((old self).lacks(piece) and piece.asset != asset)
    }
  }

  count = @story.assets[asset].piece_count()
  for index in 0..count {
    invariant if are_distinct(@story.assets) {
      every piece: Piece {
        @lacks(piece)
          == ((old self).lacks(piece) and (piece.asset != asset or piece.index >= index))
      }
    }

    @confirm(Piece { asset, index })
  }
}

// The piece arrived damaged, so it's sent again if it's still wanted.
pub fn Delivery.reject(edit self, piece: Piece) { @in_flight.retain(other => other != piece) }

// The reader's player has run out, so the asset's lead now runs at least to this piece. Returns
// false if the asset isn't one of the scene's.
pub fn Delivery.need(edit self, piece: Piece) -> Bool {
  require piece.index < @story.assets[piece.asset].piece_count()
  claim result == @is_of_scene(piece)
  claim every other: Piece {
    @is_lead(other)
      == ((old self).is_lead(other)
        or (result and other.asset == piece.asset and other.index <= piece.index))
  }

  // It changes nothing that decides which pieces may be sent.
  claim identical(self, Delivery { ..old self, needed: @needed })

  if not @story.scenes[@place.scene].files.any(file => file.asset == piece.asset) { return false }
  @needed[piece.asset] = max(@needed.get(piece.asset) else 0, piece.index + 1)
  true
}

// ## What to send

// Returns the piece to send now, if there is one, and counts it as on its way.
pub fn Delivery.next_piece(edit self) -> Piece? {
  // Missing pieces of the current scene go before guesses.
  claim if result is some(sent) { @is_of_scene(sent) or @is_scene_complete() }

  // Nothing is sent for a scene that the flags put out of reach.
  claim if result is some(sent) { @is_in_reach(sent) }

  // A confirmed piece is never sent, and nor is one that's on its way.
  claim if result is some(sent) { @lacks(sent) and not (old @in_flight).has(sent) }

  // No tail of the scene goes while one of its leads could, and no guessed tail while a guessed
  // lead could.
  claim if result is some(sent) and not @is_lead(sent) {
    every other: Piece {
      if @is_of_scene(other) or (@is_scene_complete() and @is_in_reach(other)) {
        not (@is_lead(other) and @is_sendable(other))
      }
    }
  }

  // No piece jumps its queue, of which there are four.
  claim if result is some(sent) {
    if @is_scene_complete() {
      @is_first_guess(sent, if @is_lead(sent) { :lead } else { :tail })
    } else {
      if @is_lead(sent) { @is_first_lead_of_scene(sent) } else { @is_first_tail_of_scene(sent) }
    }
  }

  claim if result is some(sent) { @is_first_of_asset(sent) }

  // The reader is never flooded.
  claim if result is some(sent) {
    @in_flight == old @in_flight + [sent] and @in_flight.size <= @window
  }

  // Nor are they kept waiting while there's room for something that they need.
  claim if result is none and @in_flight.size < @window {
    every unsent: Piece { not (@is_of_scene(unsent) and @is_sendable(unsent)) }
  }

  claim if result is none and 2 * @in_flight.size < @window and @is_scene_complete() {
    every unsent: Piece { not (@is_in_reach(unsent) and @is_sendable(unsent)) }
  }

  // Sending a piece neither changes the reader's place nor counts as their confirmation.
  claim identical(@place, old @place) and identical(@confirmed, old @confirmed)

  piece = try if @has_scene() { @next_guess() } else { @next_of_scene() }
  @in_flight.push(piece)
  piece
}

fn Delivery.next_of_scene(self) -> Piece? {
  if @in_flight.size >= @window { return none }
  @next_lead_of_scene() else @next_tail_of_scene()
}

fn Delivery.next_lead_of_scene(self) -> Piece? {
  claim if result is some(found) {
    @is_next_from(found.asset, :lead, found) and @is_first_lead_of_scene(found)
  } else {
    every other: Piece {
      not (@is_of_scene(other) and @is_lead(other) and @is_sendable(other))
    }
  }

  for file in @story.scenes[@place.scene].files {
    if @first_unsent(file.asset, :lead) is some(piece) { return piece }
  }

  none
}

// The tails take turns, since narration and music play together.
fn Delivery.next_tail_of_scene(self) -> Piece? {
  claim if result is some(found) {
    @is_next_from(found.asset, :tail, found) and @is_first_tail_of_scene(found)
  } else {
    every other: Piece {
      not (@is_of_scene(other) and not @is_lead(other) and @is_sendable(other))
    }
  }

  files = @story.scenes[@place.scene].files
  var lowest: Piece? = none
  for done, file in files {
    invariant if lowest is some(found) {
      @is_next_from(found.asset, :tail, found) and @is_first_tail_among(files[..done], found)
    } else {
      every at in 0..done { @has_nothing_to_send(files[at].asset, :tail) }
    }

    piece = @first_unsent(file.asset, :tail) else continue
    if lowest is some(earlier) and earlier.index <= piece.index { continue }
    lowest = piece
  }

  lowest
}

// Guesses get half of the window, so that after a choice the new scene can start at once.
fn Delivery.next_guess(self) -> Piece? {
  if 2 * @in_flight.size >= @window { return none }
  @next_guess_from(:lead) else @next_guess_from(:tail)
}

fn Delivery.next_guess_from(self, section: Section) -> Piece? {
  claim if result is some(found) {
    @is_next_from(found.asset, section, found) and @is_first_guess(found, section)
  } else {
    every asset in @guesses { @has_nothing_to_send(asset, section) }
  }

  for asset in @guesses {
    if @first_unsent(asset, section) is some(piece) { return piece }
  }

  none
}

inline fn Delivery.first_unsent(self, asset: Size, section: Section) -> Piece? {
  claim if result is some(found) {
    @is_next_from(asset, section, found)
  } else {
    @has_nothing_to_send(asset, section)
  }

  if @unreadable.has(asset) { return none }
  (start, end) = match section {
    :lead => (0, @lead_count(asset))
    :tail => (@lead_count(asset), @story.assets[asset].piece_count())
  }

  for index in start..end {
    piece = Piece { asset, index }
    if not @is_confirmed(piece) and not @in_flight.has(piece) { return piece }
  }

  none
}

// The piece couldn't be read from the disk. Its asset is skipped until the next choice, so that one
// bad file doesn't hold up the others.
pub fn Delivery.give_up(edit self, piece: Piece) {
  @reject(piece)
  @unreadable.add(piece.asset)
}

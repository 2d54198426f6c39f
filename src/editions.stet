// The published stories. Publishing one again adds an edition, and leaves the earlier ones as they
// were, for the readers who are partway through them.
import server/store
import ./manuscript { ManuscriptSize }
import ./refusal { Refusal }
import ./story { Story }
import ./values { FileId, Name }

const max_editions_per_author = 1_000
const max_manuscript_bytes_per_author = 256 << 20

// A story's name, and the edition's number, which counts from 1.
pub type EditionId = (Text, Int)

pub data Edition { author: Text, manuscript_size: ManuscriptSize, story: Frozen<Story> }

data EditionIndexes { author: store.Index<Text> }

EditionIndexes is store.Indexes<EditionId, Edition> {
  fn add_keys(edit self, _id: EditionId, edition: Edition) {
    @author.add_amount(edition.author, edition.manuscript_size)
  }
}

pub type Editions {
  rows: store.Table<EditionId, Edition, store.InMemory, EditionIndexes> = store.Table(),
}

pub Editions is store.Tables

pub fn Editions.new() -> Editions { Editions {} }

pub fn Editions.get(self, id: EditionId) -> Edition? { @rows.get(id) }

pub spec fn Editions.row(self, id: EditionId) -> Edition? { @rows.row(id) }

pub spec fn Editions.have_one_author_for_each_story(self) -> Bool {
  every one: EditionId {
    every other: EditionId {
      if one.0 == other.0 and @row(one) is some(a) and @row(other) is some(b) {
        a.author == b.author
      }
    }
  }
}

pub fn Editions.latest(self, name: Str) -> (EditionId, Edition)? {
  claim if result is some((id, edition)) {
    id.0 == name and @row(id) is some(saved) and identical(saved, edition)
  }

  claim every other: EditionId {
    if other.0 == name and @row(other) is not none { result is some((id, _)) and other.1 <= id.1 }
  }

  @rows.all().under(name).reversed().limit(1).to_list().first()
}

// Returns the new edition's number. A story belongs to the first author to publish under its name.
pub fn Editions.publish(edit self, name: Name, edition: Edition) -> Int {
  proved require story.are_distinct(edition.story.assets)

  // It's refused as someone else's exactly when it is.
  claim if (old self).have_one_author_for_each_story() {
    (fails Refusal.not_yours) == any id: EditionId {
      id.0 == name and (old self).row(id) is some(earlier) and earlier.author != edition.author
    }
  }

  claim if succeeds {
    @row((name, result)) is some(saved) and identical(saved, edition)
  }

  var number = 1
  if @latest(name) is some(((_, latest_number), latest)) {
    if latest.author != edition.author { fail Refusal.not_yours }
    number = latest_number + 1
  }

  bytes = @rows.sum_by(it => it.author, edition.author) + edition.manuscript_size
  has_room = @rows.count_by(it => it.author, edition.author) < max_editions_per_author
    and bytes <= max_manuscript_bytes_per_author
  if not has_room { fail Refusal.quota }

  @rows.insert((name, number), edition)
  number
}

// Returns the title of each story's latest edition, by the story's name.
pub fn Editions.titles(self) -> Map<Text, Text> {
  var titles = Map<Text, Text>()
  for row in @rows.all() { titles[row.key().0] = row.value().story.title }
  titles
}

// ## For the store's rules

pub fn Editions.are_unedited_since(self, before: Editions) -> Bool {
  @rows.all_changes(before.rows, (_, was, now) => was is none or now is none)
}

// A story that lost its latest edition could be taken by anyone, so that's ruled out too.
pub fn Editions.keep_authors_of(self, before: Editions) -> Bool {
  @rows.all_changes(before.rows, (id, _, _) => {
    (was_id, was) = before.latest(id.0) else return true
    @latest(id.0) is some((now_id, now)) and now_id.1 >= was_id.1 and now.author == was.author
  })
}

pub fn Editions.all_added(self, before: Editions, rule: fn(Edition) -> Bool) -> Bool {
  @rows.all_changes(before.rows, (_, _, now) => if now is some(edition) {
    rule(edition)
  } else {
    true
  })
}

pub fn Editions.all_removed(self, before: Editions, rule: fn(EditionId) -> Bool) -> Bool {
  @rows.all_changes(before.rows, (id, _, now) => now is not none or rule(id))
}

// ## Sweeping

pub fn Editions.is_superseded(self, id: EditionId) -> Bool {
  @latest(id.0) is some((latest, _)) and latest.1 > id.1
}

// Returns the editions that aren't their story's latest.
pub fn Editions.superseded(self) -> List<EditionId> {
  @rows.all().keys().filter(id => @is_superseded(id))
}

pub fn Editions.remove(edit self, id: EditionId) { @rows.remove(id) }

spec fn Edition.uses_file(self, file: FileId) -> Bool {
  any asset in @story.assets { asset.file == file }
}

spec fn Editions.use_file(self, file: FileId) -> Bool {
  any id: EditionId { @row(id) is some(edition) and edition.uses_file(file) }
}

fn Edition.remove_its_files(self, edit files: Set<FileId>) {
  claim every file: FileId {
    files.has(file) == ((old files).has(file) and not @uses_file(file))
  }

  for asset in @story.assets { files.swap_remove(asset.file) }
}

pub fn Editions.unused_among(self, files: [FileId]) -> List<FileId> {
  claim every file: FileId {
    result.has(file) == (files.has(file) and not @use_file(file))
  }

  var unused = Set.of(files)
  all = @rows.all().values()
  for done, edition in all {
    invariant every file: FileId {
      unused.has(file) == (files.has(file) and every at in 0..done { not all[at].uses_file(file) })
    }

    edition.remove_its_files(edit unused)
  }

  unused.keys()
}

// Groups the tests whose trouble seems to have one cause, and lets the tester regroup them.
import json { Json }
import ./errors { ErrorKind }
import ./failures
import ./headlines { Headline }
import ./likeness
import ./masks { Mask }
import ./rows { Category, Cause, Row, RowKey, Sighting }

// Two groups' errors have to be this alike, in percent, for a join to be suggested.
const least_likeness = 60

pub type GroupId = by_cause(Cause?) | by_hand(Int)

pub data Group { key id: GroupId, rows: List<Row> }

data Placement { number: Int, seen: Sighting }

// The tests that were grouped by hand. One goes back to its cause's group if its trouble changes.
pub type Grouping { placed: Map<RowKey, Placement> = Map(), last_number: Int = 0 }
pub Grouping is Json

pub fn Grouping.new() -> Grouping { Grouping {} }

pub fn Grouping.id_for(self, row: Row) -> GroupId {
  match @placed.get(row.new_key) {
    some(placement) if row.looks_like(placement.seen) => :by_hand(placement.number)
    else => :by_cause(row.cause)
  }
}

// Makes a new group of these rows. That's a split if they're part of a group, and a join if they're
// all of two.
pub fn Grouping.gather(edit self, chosen: [Row]) {
  @last_number += 1
  for row in chosen {
    @placed[row.new_key] = Placement { number: @last_number, seen: row.sighting() }
  }
}

// Undoes any split or join of these rows.
pub fn Grouping.regroup_by_cause(edit self, chosen: [Row]) {
  for row in chosen { @placed.swap_remove(row.new_key) }
}

// The most pressing groups come first.
pub fn Grouping.groups(self, all: [Row]) -> List<Group> {
  // However they've been split and joined, the groups hold each test in trouble, and no more.
  claim result.sum(group => group.rows.size) == all.count(row => row.cause is not none)
  claim every row in all {
    if row.cause is not none {
      any group in result { group.rows.has(row) }
    }
  }

  // A decision is made for a group's rows, and reaches them all if their keys differ.
  claim if rows.have_own_keys(all) {
    every group in result { rows.have_own_keys(group.rows) }
  }

  troubled = all.filter(row => row.cause is not none)
  by_id = troubled.group_by(row => @id_for(row))
  proof sum_by_groups(troubled, row => @id_for(row), by_id, _ => 1)
  var found = by_id.map((id, members) => Group { id, rows: members })
  prove found.sum(group => group.rows.size) == by_id.entry_list().sum(entry => entry.value.size)
  prove every entry in by_id.entry_list() { entry.value.sum(_ => 1) == entry.value.size }
  prove found.sum(group => group.rows.size) == troubled.size
  prove every row in troubled { by_id[@id_for(row)].has(row) }
  prove every row in troubled {
    any group in found { group.rows.has(row) }
  }

  proof rows.keep_own_keys(all, row => row.cause is not none)
  prove every group in found {
    if rows.have_own_keys(all) { rows.have_own_keys(group.rows) }
  } by {
    rows.keep_own_keys(troubled, row => @id_for(row) == group.id)
  }

  found.sort_by(group => (Int(group.category()), -group.rows.size))
  found
}

// The most pressing category among its tests.
pub fn Group.category(self) -> Category {
  @rows.min_by(row => Int(row.category))?.category else panic("a group has a test")
}

// Each cause, with the headline of the first test that has it.
pub fn Group.causes(self) -> List<(Cause, Headline)> {
  var found = Map<Cause, Headline>()
  for row in @rows {
    if row.cause is some(cause) and not found.has(cause) { found[cause] = row.headline }
  }

  found.map((cause, headline) => (cause, headline))
}

// `tests` counts all that have it, though in a joined group some may go by it.
pub data OtherKind { cause: Cause, headline: Headline, tests: Int }

// Each kind of error that one of its tests has, besides the one that it goes by.
pub fn Group.other_kinds(self, enabled: [Mask]) -> List<OtherKind> {
  others = failures.one_of_each_kind(@rows.flat_map(row => row.other_kinds()))
  var tests = Map<ErrorKind, Int>()
  for row in @rows {
    for kind in Set.of(row.failures.map(failure => failure.kind)) {
      tests.get_or_insert(kind, 0) += 1
    }
  }

  others.map(failure => OtherKind {
    cause: :error(failure.kind),
    headline: failure.headline(enabled),
    tests: tests[failure.kind],
  })
}

// The words of each group's first error. A message may be long, so they're found just once.
pub type Vocabulary { words: Map<RowKey, Set<Text>> }

pub fn Vocabulary.new(all: [Group]) -> Vocabulary {
  failing = all.map(group => group.rows[0]).filter(row => row.pair.fails_now())
  Vocabulary { words: Map.of(failing, row => (row.new_key, likeness.words_of(row.headline.lead))) }
}

// How alike two groups' first errors are, in percent.
pub fn Group.likeness_to(self, other: Group, vocabulary: Vocabulary) -> Int {
  mine = vocabulary.words.get(@rows[0].new_key) else return 0
  theirs = vocabulary.words.get(other.rows[0].new_key) else return 0
  likeness.percent(mine, theirs)
}

// Another group that may have the same cause. A group that was made by hand gets no second guess.
pub fn Group.lookalike(self, others: [Group], vocabulary: Vocabulary) -> Group? {
  if @id is :by_hand(_) { return none }
  score = others.map(other => if other.id == @id or other.id is :by_hand(_) {
    0
  } else {
    @likeness_to(other, vocabulary)
  })

  best = try score.find_max_by(percent => percent)
  if score[best] >= least_likeness { others[best] } else { none }
}

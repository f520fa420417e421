// The guest book, which has the player's best dish for each table.
import json { Json }
import ./design { Design }
import ./kept { seal, unseal }
import ./orders { Table, order_at, table_count }
import ./service { Service }
import ./verdict { Percent, judge }

pub const most_stars = 3
pub type Stars = Int where 1 <= it <= most_stars

// `design` is as it was sent. Other modules can only get an entry from a dish that has arrived, or
// from the text of one.
pub type Entry {
  pub readonly design: Design,
  pub readonly stars: Stars,
  pub readonly held: Percent,
}
  claim not @design.is_chefs

pub fn Entry.earned_by(service: Service) -> Entry? {
  spec earned = judge(service.sent, service.dish, service.warmth, order_at(service.table))
  claim (result is not none)
    == (service.phase is :delivered(_) and not service.is_chefs and earned.stars() >= 1)
  claim if result is some(entry) {
    entry.design == Design { dish: service.sent, warmth: service.warmth, table: service.table }
      and (entry.stars, entry.held) == (earned.stars(), earned.held)
  }

  :delivered(verdict) = service.phase else return none
  if service.is_chefs { return none }
  Entry { design: service.design(), stars: try Stars.of(verdict.stars()), held: verdict.held }
}

pub fn Entry.table(self) -> Table { @design.table }

pub fn Entry.beats(self, other: Entry) -> Bool {
  claim result == (@stars > other.stars or (@stars == other.stars and @held > other.held))

  (@stars, @held) > (other.stars, other.held)
}

pub type Book { entries: List<Entry?> } where entries.size == table_count
  claim every at, slot in @entries {
    if slot is some(entry) { entry.table() == at + 1 }
  }

pub fn Book.new() -> Book { Book { entries: List.filled(table_count, none) } }

pub fn Book.at(self, table: Table) -> read Entry? { @entries[table - 1] }

pub fn Book.stars_at(self, table: Table) -> Int { @at(table)?.stars else 0 }

pub fn Book.stars(self) -> Int {
  claim result == range_list(1, 10).sum(table => @stars_at(table)) and 0 <= result <= 27

  @entries.sum(entry => entry?.stars else 0)
}

// This is the only way to change a book. Returns whether the entry went in.
pub fn Book.enter(edit self, entry: Entry) -> Bool {
  claim result
    == (if (old self).at(entry.table()) is some(there) { entry.beats(there) } else { true })
  claim every table: Table {
    @at(table) == if result and table == entry.table() { some(entry) } else { old @at(table) }
  }

  // No table ever loses its entry or a star, nor a point without gaining a star.
  claim every table: Table {
    if old @at(table) is some(before) {
      @at(table) is some(after)
        and after.stars * 1000 + after.held >= before.stars * 1000 + before.held
    }
  }

  if @at(entry.table()) is some(there) and not entry.beats(there) { return false }
  @entries[entry.table() - 1] = entry
  true
}

// How many tables on from one another is, going round from 9 to 1.
spec fn steps(from: Table, to: Table) -> Int { (to - from + 9) % 9 }

// Where "Next plate" goes, once a dish has earned this many stars at a table.
pub fn Book.next_table(self, table: Table, stars: Int, is_chefs: Bool) -> Table {
  claim (result != table)
    == (stars == 3
      and not is_chefs
      and (any other: Table { other != table and @stars_at(other) < 3 }))
  claim result == table or @stars_at(result) < 3
  claim every passed: Table {
    if 0 < steps(table, passed) < steps(table, result) { @stars_at(passed) == 3 }
  }

  if stars != most_stars or is_chefs { return table }
  for step in 1..table_count {
    next = (table - 1 + step) % table_count + 1
    if @stars_at(next) < most_stars { return next }
  }

  table
}

// ## As text

data Record { stars: Stars, held: Percent, design: kept.Record }
Record is Json { is_saved = true }

pub fn Entry.write(self) -> Text {
  claim Entry.read(result, @table()) == self

  seal(json.encode(Record { stars: @stars, held: @held, design: kept.Record.of(@design) }))
}

// The text may be anything at all, such as another table's entry.
pub fn Entry.read(text: Str, table: Table) -> Entry? {
  claim if result is some(entry) { entry.table() == table }
  claim never panics

  record = try json.try_decode<Record>(try unseal(text))
  design = try record.design.unpack()
  if design.is_chefs or design.table != table { return none }
  Entry { design, stars: record.stars, held: record.held }
}

// The page's guest book, which it keeps in step with the browser's storage and so with other tabs.
import storage
import ./book { Book, Entry }
import ./orders { Table, tables }
import ./service { Service }

pub table Reception | text: Str {
  entered           | "Entered in the guest book."
  outdone           | "The guest book keeps this table's earlier entry."
  starless          | "It takes a star to get into the guest book."
  chefs             | "The chef began this one, and the chef's plates aren't entered in the guest book."
}

pub var book = Book()

// What became of the last dish to arrive.
pub var reception = Reception.starless

// The tables whose entries couldn't be read as the page opened, and those whose entries the browser
// wouldn't store.
pub var damaged: List<Table> = []
pub var unstored: List<Table> = []

// Each entry is stored by itself, so that neither damage nor another tab's write reaches the rest.
const key_prefix = "book/"

fn key_of(table: Table) -> Text { "{key_prefix}{table}" }

fn stored_at(table: Table) -> Entry? { Entry.read(try Storage.get(:local, key_of(table)), table) }

// Returns whether storage now has this entry, or one that's as good.
pub fn write(entry: Entry) -> Bool {
  claim before Storage.set(_, key, _) { key == key_of(entry.table()) and key != "design" }
  claim before Storage.set(_, _, _) {
    last stored_at(entry.table()) returned there
      and (if there is some(other) { entry.beats(other) })
  }

  if stored_at(entry.table()) is some(there) and not entry.beats(there) { return true }
  Storage.set(:local, key_of(entry.table()), entry.write())
}

fn store(table: Table) {
  entry = @book.at(table) else return
  is_stored = write(entry)
  @unstored.retain(other => other != table)
  if not is_stored { @unstored.push(table) }
}

fn catch_up(table: Table) {
  stored = stored_at(table) else return
  _ = @book.enter(stored)

  // Storage has no lock, so a tab that wrote at the same moment may have replaced a better entry.
  if @book.at(table)?.beats(stored) == true or @unstored.has(table) { store(table) }
}

live other_tabs =
  storage.watch(key_prefix, on.outside_change: for table in tables { catch_up(table) })

pub fn bring_back() {
  for table in tables { catch_up(table) }
  @damaged = tables.filter(
    table => @book.at(table) is none and Storage.get(:local, key_of(table)) is not none
  )
}

// Call this as a dish arrives.
pub fn offer(service: Service) {
  entry = Entry.earned_by(service) else {
    @reception = if service.is_chefs { :chefs } else { :starless }
    return
  }

  for table in copy @unstored { store(table) }

  // A tab that was frozen may not have heard of another's entry.
  catch_up(entry.table())
  @reception = if @book.enter(entry) { :entered } else { :outdone }
  if @reception == :entered { store(entry.table()) }
}

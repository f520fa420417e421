// The text that a design is kept as.
import crc
import json { Json }
import ./design { Design }
import ./dish { Dish, Melt, fully_melted }
import ./grid { Cell, cell_count }
import ./heat { Warmth }
import ./layer { Layer }
import ./orders { Table, first_table, line_of }
import ./railway { Line }
import ./sauces { Units, portion, sauce_count }

// The layers are in the order of the table of sauces. Each has its spoon as well as its cells, so
// that a unit too many or too few shows. A design from before there were tables has only a line,
// and counts as the player's.
pub data Record {
  line: Line,
  table: Table? = none,
  is_chefs: Bool = false,
  warmth: Warmth,
  layers: List<PackedLayer>,
  melts: List<Packed>,
}

pub data PackedLayer { spoon: Units, cells: List<Packed> }
Record is Json { is_saved = true }

pub fn write(design: Design) -> Text {
  claim read(result) == design

  seal(json.encode(Record.of(design)))
}

// The text may be anything at all.
pub fn read(text: Str) -> Design? {
  claim never panics

  (try json.try_decode<Record>(try unseal(text))).unpack()
}

spec fn Record.holds(self, design: Design) -> Bool {
  (@line, @warmth, @layers.size) == (line_of(design.table), design.warmth, design.dish.layers.size)
    and (@table else first_table(@line)) == design.table
    and @is_chefs == design.is_chefs
    and unpacked(@melts) == design.dish.melts
    and (every at, layer in design.dish.layers {
      @layers[at].spoon == layer.spoon and unpacked(@layers[at].cells) == layer.cells
    })
}

pub fn Record.of(design: Design) -> Record {
  claim result.holds(design)

  Design { dish, warmth, table, is_chefs } = design
  layers = dish.layers.map(layer => PackedLayer { spoon: layer.spoon, cells: pack(layer.cells) })
  melts = pack(dish.melts.map(melt => Units(melt)))
  Record { line: line_of(table), table, is_chefs, warmth, layers, melts }
}

pub fn Record.unpack(self) -> Design? {
  claim if result is some(design) { @holds(design) }
  claim every design: Design {
    if @holds(design) { result == design }
  }

  table = @table else first_table(@line)
  if line_of(table) != @line { return none }

  // Count them first, since a few bytes of text make a whole grid of cells.
  if @layers.size != sauce_count { return none }
  var layers = List<Layer>()
  for at, layer in @layers {
    invariant layers.size == at
      and (every i, done in layers {
        @layers[i].spoon == done.spoon and unpacked(@layers[i].cells) == done.cells
      })

    layers.push(try Layer.of(try unpack(layer.cells), layer.spoon))
  }

  melts = try unpack(@melts)
  prove every design: Design, cell: Cell {
    if @holds(design) {
      melts[cell] == design.dish.melts[cell] and melts[cell] <= fully_melted
    }
  }

  if melts.any(melt => melt > fully_melted) { return none }
  dish = try Dish.of(layers, melts.map(melt => Melt(melt)))
  Design { dish, warmth: @warmth, table, is_chefs: @is_chefs }
}

// The text starts with a checksum, since damage may leave every sauce at 75 ml.
pub fn seal(body: Str) -> Text {
  claim unseal(result) == body

  "{crc.crc32(0, body)} {body}"
}

pub fn unseal(text: Str) -> Str? {
  (checksum, some(body)) = text.cut(' ') else return none
  if checksum.to_int() == Int(crc.crc32(0, body)) { body } else { none }
}

// ## Packing

// Most cells have none of a sauce, and writing them all out would hold up a frame. So -n stands for
// n zeros in a row.
pub type Packed = Int where -cell_count <= it <= portion

spec fn unpacked(packed: [Packed]) -> [Int] {
  last = packed.last() else return []
  unpacked(packed[..packed.size - 1]) + (if last < 0 { zeros(-last) } else { [last] })
}

spec fn zeros(count: Int) -> [Int] {
  claim result.size == max(count, 0) and (every item in result { item == 0 })

  if count <= 0 { [] } else { zeros(count - 1) + [0] }
}

fn pack(cells: [Units]) -> List<Packed> {
  proved require cells.size == cell_count
  claim unpacked(result) == cells

  var packed = List<Packed>(), gap = 0
  for at, units in cells {
    invariant 0 <= gap <= at and unpacked(packed) + zeros(gap) == cells[..at]

    if units == 0 {
      gap += 1
      continue
    }

    if gap > 0 { packed.push(-gap) }
    packed.push(units)
    gap = 0
  }

  if gap > 0 { packed.push(-gap) }
  packed
}

// This stops at a grid's worth, since a few damaged bytes could ask for any amount.
fn unpack(packed: [Packed]) -> List<Units>? {
  claim if result is some(cells) { cells == unpacked(packed) }
  claim (result is none) == (unpacked(packed).size > cell_count)

  var cells = List<Units>()
  for at, item in packed {
    invariant cells == unpacked(packed[..at]) and cells.size <= cell_count

    if item < 0 { cells.grow_by(-item, 0) } else { cells.push(item) }
    if cells.size > cell_count { return none }
  }

  cells
}

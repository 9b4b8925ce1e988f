// The frontier between the part of a panel that's woven and the part that isn't.
//
// Each loose end of strand has a slot. A row is one way for those ends to pair up through the woven
// part: the field at each slot holds the slot of its partner. Free slots are paired too, in the
// same way in every row, so that equal pairings have equal fields.
import random
import ./sweep { Slot }

// A row's fields are packed in the fewest bytes that can hold a slot.
pub trait Field: Plain + Equal {
  from_slot(slot: Slot) -> Self
  slot(self) -> Slot
}

u8 is Field {
  fn from_slot(slot: Slot) -> u8 { u8(slot) }
  fn slot(self) -> Slot { self }
}

u16 is Field {
  fn from_slot(slot: Slot) -> u16 { u16(slot) }
  fn slot(self) -> Slot { self }
}

u32 is Field {
  fn from_slot(slot: Slot) -> u32 { slot }
  fn slot(self) -> Slot { self }
}

// Whether each slot has a partner other than itself, whose own partner it is.
spec fn is_pairing<T: Field>(row: [T]) -> Bool {
  every slot in 0..row.size {
    row[slot].slot() < row.size
      and row[slot].slot() != slot
      and row[row[slot].slot()].slot() == slot
  }
}

// Makes two slots partners, and their old partners too, which it returns. That's what tying two
// loose ends together does. If they were partners already, it closes a loop, and changes nothing.
pub inline fn join<T: Field>(edit row: [T], a: Slot, b: Slot) -> ignorable (Slot, Slot) {
  claim result == ((old row)[a].slot(), (old row)[b].slot())
  claim row[a] == T.from_slot(b) and row[b] == T.from_slot(a)
  claim every other in 0..row.size {
    other == a
      or other == b
      or other == result.0
      or other == result.1
      or row[other] == (old row)[other]
  }

  claim if is_pairing(old row) and a != b {
    is_pairing(row) and row[result.0].slot() == result.1 and row[result.1].slot() == result.0
  }

  claim if is_pairing(old row) and result.0 == b { row == old row }

  (far_a, far_b) = (row[a], row[b])
  (row[far_a.slot()], row[far_b.slot()]) = (far_b, far_a)
  (row[a], row[b]) = (T.from_slot(b), T.from_slot(a))
  (far_a.slot(), far_b.slot())
}

// Returns the slot to join `a` to, so that it and `b` swap partners.
pub inline fn swap_target<T: Field>(row: [T], a: Slot, b: Slot) -> Slot {
  // It's never `a` itself, so the join leaves a pairing.
  claim if is_pairing(row) and a != b { result != a and result < row.size }

  if row[b].slot() == a { b } else { row[b].slot() }
}

pub const max_places = 64

// Where in a table a row is stored.
pub type Place = u8 where it < max_places

// Rows of the same length, stored end to end. After its slots, each may have fields that say which
// loops it has merged.
pub type Table<T> { slot_count: Size, row_size: Size, fields: List<T>, keys: List<u32> }

// The first place holds the row in which every slot is free.
pub fn Table.new<T: Field>(slot_count: Size, places: Size, loop_count: Size = 0) -> Table<T> {
  row_size = slot_count + loop_count
  var fields = List.filled(row_size * places, T.from_slot(0)), rng = random.new(0)
  for slot in 0..slot_count { fields[slot] = T.from_slot(u32(slot ^ 1)) }
  Table {
    slot_count,
    row_size,
    fields,
    keys: List.filled_by(slot_count, _ => u32.wrap(rng.next())),
  }
}

pub inline fn Table.row<T>(self, place: Place) -> edit [T] {
  @fields[Int(place) * @row_size..Int(place) * @row_size + @slot_count]
}

// Returns a name for each of the panel's own loops that reaches the frontier. Those that the row's
// walls have merged have the same one.
pub inline fn Table.loop_names<T>(self, place: Place) -> edit [T] {
  @fields[Int(place) * @row_size + @slot_count..(Int(place) + 1) * @row_size]
}

pub simd fn merge_names<T: Field>(edit names: [T], first: u32, second: u32) {
  (kept, dropped) = (copy names[first], copy names[second])
  for edit name in names {
    name = if name == dropped { kept } else { name }
  }
}

pub inline fn Table.copy_row<T: Plain>(edit self, from: Place, to: Place) {
  @fields.copy_items(Int(from) * @row_size, Int(to) * @row_size, @row_size)
}

// A row's hash is the sum over its pairs of the product of their keys, so it can be kept up to date
// as the row changes. This returns what a join adds to it.
pub inline fn Table.hash_change<T>(self, a: Slot, b: Slot, far_a: Slot, far_b: Slot) -> u32 {
  (@keys[a] -% @keys[far_b]) *% (@keys[b] -% @keys[far_a])
}

// Joins two slots of a row, and returns whether that closed a loop.
pub inline fn Table.join<T: Field>(
  edit self,
  place: Place,
  a: Slot,
  b: Slot,
  edit hash: u32,
) -> Bool {
  (far_a, far_b) = join(edit @row(place), a, b)
  hash = hash +% @hash_change(a, b, far_a, far_b)
  far_a == b
}

// Numbers different values from 0, in the order in which they're first met.

// A Set would look each new value up twice, to add it and to find its position.
pub type Numbering<K: Key> { known: Map<K, ()> }

pub fn Numbering.new<K: Key>() -> Numbering<K> { Numbering { known: Map() } }

pub fn Numbering.count(self) -> Size { @known.size }

pub fn Numbering.value_of(self, id: Int) -> read K { @known.key_at(id) }

pub fn Numbering.id_of<K: Key + Copy>(edit self, value: read K) -> Size {
  from value

  // An id stands for one value, and always will.
  claim result < @count() and @value_of(result) == value
  claim @extends(old self)

  @known.position_or_insert(value, ())
}

pub spec fn Numbering.extends(self, earlier: Numbering<K>) -> Bool {
  @known.size >= earlier.known.size
    and every id in 0..earlier.known.size { @known.key_at(id) == earlier.known.key_at(id) }
}

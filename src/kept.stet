// Stores of values that have been worked out. Each value is kept under the id of its total or
// `let`.
import ./value { Value }

// Keeps just the latest value for each id, with the key that says what it was worked out for.
pub type LatestValues<K: Equal> { by_id: Map<Int, (K, Value)> }

pub fn LatestValues.new() -> LatestValues<K> { LatestValues { by_id: Map() } }

pub fn LatestValues.get(self, id: Int, key: K) -> Value? {
  (kept_for, value) = try @by_id.get(id)
  if kept_for == key { value } else { none }
}

pub fn LatestValues.keep(edit self, id: Int, take key: K, take value: Value) {
  @by_id[id] = (key, value)
}

// Keeps every value for each id, by a tide's position. So an id can take memory for every tide.
pub type ValuesByTide { by_id: Map<Int, List<Value?>> }

pub fn ValuesByTide.new() -> ValuesByTide { ValuesByTide { by_id: Map() } }

pub fn ValuesByTide.get(self, id: Int, tide: Size) -> Value? {
  values = try @by_id.get(id)
  if tide < values.size { values[tide] } else { none }
}

pub fn ValuesByTide.keep(edit self, id: Int, tide: Size, take value: Value) {
  edit values = @by_id.get_or_insert(id, [])
  values.grow_to(tide + 1, none)
  values[tide] = value
}

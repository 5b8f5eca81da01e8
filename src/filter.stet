// What a search asks of an asset's details.
import ./details { Details, Key, Value }

pub data Filter {
  allowed: Map<Key, Set<Value>> = Map(),  // each of these keys has to have one of its values
  absent: List<Key> = [],
}

pub fn Filter.is_empty(self) -> Bool { @allowed.is_empty() and @absent.is_empty() }

pub spec fn passes(details: Details, filter: Filter) -> Bool {
  (every key, values in filter.allowed { details.get(key) is some(value) and values.has(value) })
    and every key in filter.absent { not details.has(key) }
}

pub fn Filter.accepts(self, details: Details) -> Bool {
  claim result == passes(details, self)

  @allowed.all((key, values) => details.get(key) is some(value) and values.has(value))
    and not @absent.any(key => details.has(key))
}

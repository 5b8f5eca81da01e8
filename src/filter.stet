// What a search asks of an asset. Each field is named for its option on the command line.
//
// A filter is applied in two steps, since the R-tree has each asset's kind, but only the catalog
// has its details.
import ./assets { Kind }
import ./details { Details, Key, Value }

pub data Filter {
  kinds: List<Kind> = [],               // with none, any kind will do
  where: Map<Key, Set<Value>> = Map(),  // each of these keys has to have one of its values
  without: List<Key> = [],
}

pub spec fn kind_passes(kind: Kind, filter: Filter) -> Bool {
  if filter.kinds.size > 0 {
    any wanted in filter.kinds { kind == wanted }
  }
}

pub fn Filter.accepts_kind(self, kind: Kind) -> Bool {
  claim result == kind_passes(kind, self)

  @kinds.is_empty() or @kinds.has(kind)
}

pub fn Filter.ignores_details(self) -> Bool { @where.is_empty() and @without.is_empty() }

pub spec fn details_pass(details: Details, filter: Filter) -> Bool {
  (every key, values in filter.where { details.get(key) is some(value) and values.has(value) })
    and every key in filter.without { not details.has(key) }
}

pub fn Filter.accepts_details(self, details: Details) -> Bool {
  claim result == details_pass(details, self)

  @where.all((key, values) => details.get(key) is some(value) and values.has(value))
    and not @without.any(key => details.has(key))
}

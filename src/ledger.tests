// Stores that exist depend on these places.
test slot_of {
  0     => none
  1     => Slot { keeper: 0, at: 0 }
  1000  => Slot { keeper: 0, at: 999 }
  1001  => Slot { keeper: 1, at: 0 }
  1016  => Slot { keeper: 1, at: 15 }
  1017  => Slot { keeper: 2, at: 0 }
  17001 => Slot { keeper: 1001, at: 0 }
}

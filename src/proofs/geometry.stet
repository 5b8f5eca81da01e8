part of geometry

// The first place on the segment by which both crossings have begun.
spec fn first_shared(a: Crossing, b: Crossing) -> Along {
  if a.enters <= 0 and b.enters <= 0 {
    Along { part: 0, whole: 1 }
  } else if a.enters * b.length >= b.enters * a.length {
    Along { part: a.enters, whole: a.length }
  } else {
    Along { part: b.enters, whole: b.length }
  }
}

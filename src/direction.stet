// An inverse transform is a forward one between two conjugations, and then a scaling.
import ./complex { Complex }
import ./lanes { Lanes }
import ./scalar { Scalar }

pub type Direction<T: Scalar> { is_inverse: Bool, scale: T }

pub fn Direction.forward() -> Direction<T> { Direction { is_inverse: false, scale: T.from_int(1) } }

pub fn Direction.inverse(take scale: T) -> Direction<T> { Direction { is_inverse: true, scale } }

pub inline fn Direction.entering<T, n>(self, z: Lanes<T, n>) -> Lanes<T, n> {
  if @is_inverse { z.conjugate() } else { z }
}

pub inline fn Direction.leaving<T, n>(self, z: Lanes<T, n>) -> Lanes<T, n> {
  if @is_inverse { z.conjugate().scaled(@scale) } else { z }
}

pub fn Direction.enter_all(self, edit items: [Complex<T>]) {
  if not @is_inverse { return }
  for edit z in items { z = z.conjugate() }
}

pub fn Direction.leave_all(self, edit items: [Complex<T>]) {
  if not @is_inverse { return }
  for edit z in items { z = z.conjugate().scaled(@scale) }
}

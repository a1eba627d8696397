// Every position in a list of this size, in order.
pub fn positions(size: Size) -> List<Size> {
  claim result.size == size and every at in 0..size { result[at] == at }

  List.filled_by(size, at => Size(at))
}

expect positions(3) == [0, 1, 2]

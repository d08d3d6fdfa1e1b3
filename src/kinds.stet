// Sorts columns into the kinds that some terms tell apart. Columns of one kind share a frame.
import ./period { Period }

// The kinds are numbered from 0, and `count` is exactly how many there are.
pub type Kinds { pub readonly of_column: List<Size>, pub readonly count: Period }
  claim every kind in @of_column { kind < @count }
  claim every kind in 0..@count {
    any own in @of_column { own == kind }
  }

pub spec fn Kinds.is_alike(self, a: Int, b: Int) -> Bool { @of_column.get(a) == @of_column.get(b) }

pub fn all_alike(width: Period) -> Kinds {
  claim result.of_column.size == width and result.count == 1

  Kinds { of_column: List.filled(width, 0), count: 1 }
}

// Splits each kind by a further trait of its columns.
pub fn Kinds.refined<T: Key + Owned + Copy>(self, trait_of: fn(Int) -> T) -> Kinds {
  claim result.of_column.size == @of_column.size
  claim every a in 0..@of_column.size {
    every b in 0..@of_column.size {
      result.is_alike(a, b) == (@is_alike(a, b) and trait_of(a) == trait_of(b))
    }
  }

  var numbers = Map<(Size, T), Size>(), of_column = List<Size>()
  for column, kind in @of_column {
    invariant of_column.size == column
    invariant every at, entry in numbers.entry_list() { entry.value == at }
    invariant every done in 0..column {
      numbers.get((@of_column[done], trait_of(done))) == of_column[done]
    }

    next = numbers.size
    of_column.push(numbers.get_or_insert((kind, trait_of(column)), next))
  }

  Kinds { of_column, count: numbers.size }
}

// The column's kind, if these go on again and again.
pub fn Kinds.of_repeated(self, column: Int) -> Size { @of_column[column % @of_column.size] }

// The first column of each kind.
pub fn Kinds.first_columns(self) -> List<Size> {
  claim not result.is_empty()

  var seen = Set<Size>(), firsts = List<Size>()
  for column, kind in @of_column {
    if seen.add(kind) { firsts.push(column) }
  }

  firsts
}

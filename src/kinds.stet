// Sorts the columns of a repeat into kinds, which is how frames are counted for some of the terms.
import ./period { Period }

// The kinds are numbered from 0, and `count` is exactly how many there are.
pub type Kinds { pub readonly of_column: List<Size>, pub readonly count: Period }
  claim every kind in @of_column { kind < @count }
  claim every kind in 0..@count {
    any own in @of_column { own == kind }
  }

pub spec fn Kinds.is_alike(self, a: Int, b: Int) -> Bool { @of_column.get(a) == @of_column.get(b) }

pub fn all_alike(width: Period) -> Kinds {
  claim result.of_column.size == width and result.count == 1

  Kinds { of_column: List.filled(width, 0), count: 1 }
}

// Splits each kind by a further trait of its columns.
pub fn Kinds.refined<T: Key + Owned + Copy>(self, trait_of: fn(Int) -> T) -> Kinds {
  claim result.of_column.size == @of_column.size
  claim every a in 0..@of_column.size {
    every b in 0..@of_column.size {
      result.is_alike(a, b) == (@is_alike(a, b) and trait_of(a) == trait_of(b))
    }
  }

  var numbers = Map<(Size, T), Size>(), of_column = List<Size>()
  for column, kind in @of_column {
    invariant of_column.size == column
    invariant every at, entry in numbers.entry_list() { entry.value == at }
    invariant every done in 0..column {
      numbers.get((@of_column[done], trait_of(done))) == of_column[done]
    }

    next = numbers.size
    of_column.push(numbers.get_or_insert((kind, trait_of(column)), next))
  }

  Kinds { of_column, count: numbers.size }
}

// These kinds again and again, across a repeat that's at least as wide.
pub fn Kinds.repeated(self, width: Period) -> Kinds {
  require width >= @of_column.size
  claim result.of_column.size == width and result.count == @count

  Kinds {
    of_column: List.filled_by(width, column => @of_column[column % @of_column.size]),
    count: @count,
  }
}

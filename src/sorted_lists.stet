// Searches sorted lists of numbers, such as a mode's values or the indexes of slots.

// Up to this many numbers are quicker to go through than to search by halves.
const few_numbers = 8

pub spec fn is_sorted(numbers: [Int]) -> Bool {
  every i in 0..numbers.size, j in i..numbers.size { numbers[i] <= numbers[j] }
}

// Sorted, with no number twice.
pub spec fn is_ascending(numbers: [Size]) -> Bool {
  every i in 0..numbers.size, j in i + 1..numbers.size { numbers[i] < numbers[j] }
}

pub fn is_among(numbers: [Int], number: Int) -> Bool {
  claim never panics
  claim if is_sorted(numbers) { result == numbers.has(number) }

  if numbers.size <= few_numbers { return numbers.has(number) }
  numbers.get(numbers.partition_point(each => each < number)) == number
}

pub fn share_a_number(these: [Int], those: [Int]) -> Bool {
  proved require is_sorted(these) and is_sorted(those)

  claim never panics
  claim result == any number in these { those.has(number) }

  var ours = 0, theirs = 0
  while ours < these.size and theirs < those.size {
    // What has been passed over matches nothing.
    invariant every i in 0..these.size, j in 0..those.size {
      (i >= ours and j >= theirs) or these[i] != those[j]
    }

    if these[ours] == those[theirs] { return true }
    if these[ours] < those[theirs] { ours += 1 } else { theirs += 1 }
  }

  false
}

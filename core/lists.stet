// Lists of numbers that are in order, with no duplicates.

// Sorts the numbers, and drops any duplicates.
internal fn in_order_once(take numbers: List<Int>) -> List<Int> {
  claim is_rising(result)
  claim every number: Int { result.has(number) == (old numbers).has(number) }

  numbers.sort()
  numbers.dedup()
  numbers
}

pub spec fn is_rising(numbers: [Int]) -> Bool {
  every j in 0..numbers.size {
    every i in 0..j { numbers[i] < numbers[j] }
  }
}

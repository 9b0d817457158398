fn sum_of(numbers: [Text]) -> NumberSum {
  var sum = NumberSum {}
  for number in numbers { sum.add(number) }
  sum
}

test "joining two sums gives the sum of all their numbers" (first: List<Text>, second: List<Text>) {
  var joined = sum_of(first)
  joined.append(sum_of(second))
  expect joined == sum_of(first + second)
}

test "order, punctuation and grouping all change a sum" {
  series: List<List<Text>> = [
    ["12", "34"],
    ["34", "12"],
    ["1", "234"],
    ["1234"],
    ["1,234"],
    ["1.234"],
    ["-1234"],
    ["1243"],
    [],
  ]

  expect Set.of(series.map(numbers => sum_of(numbers).sum)).size == series.size
}

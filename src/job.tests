import ./faults { catalog }

test "some job has each fault, and no job has any other" {
  expect Set.of(List.filled_by(10_000, number => fault_for(number))) == Set.of(catalog)
}

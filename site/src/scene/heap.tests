fn top_of(barrows: Barrows) -> F32? { mound(barrows, Sky(0)).map(part => part.to.y).min() }

test "there's no mound for an empty heap, and it's taller for each barrow" {
  expect top_of(0) is none
  for barrows in 1..full_heap {
    expect top_of(barrows + 1) is some(top) and top_of(barrows) is some(was) and top < was
  }
}

// Moves and rows find a line by its id, so two lines with one id would be moved and added up as
// one.
test "each of a customer's lines has its own id" {
  for whose in Customer.all {
    ids = whose.lines().map(line => line.id)
    expect Set.of(ids).size == ids.size
  }
}

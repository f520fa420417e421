import ./helpers { spot }

// How melted some butter is after one step, if it was half melted before.
fn after_a_step(units: Size, x: Int, warmth: Warmth) -> Int {
  var dish = Dish()
  dish.pour(:butter, spot(x, 0), units)
  dish.set_melt(spot(x, 0), 500)
  warm(edit dish, warmth)
  dish.melts[spot(x, 0)]
}

// The plate ends at 60.
test after_a_step {
  900, 0, :warm     => 519
  900, 0, :hot      => 581
  900, 60, :hot     => 581
  3900, 0, :hot     => 521
  1, 0, :hot        => 1000
  500_000, 0, :warm => 501
  900, 0, :cold     => 496
  900, 61, :hot     => 496
}

part of credit

// Doubling both the numerator and the denominator leaves an amount as it was.
proof fn same_grains(numerator: Int, halvings: Size, more_halvings: Size) {
  require halvings <= more_halvings
  claim numerator * grains_in(halvings)
    == numerator * power(2, more_halvings - halvings) * grains_in(more_halvings)
}

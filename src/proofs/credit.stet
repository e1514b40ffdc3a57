part of credit

// Doubling both the numerator and the denominator leaves an amount as it was.
proof fn same_grains(numerator: Int, halvings: Size, more_halvings: Size) {
  require halvings <= more_halvings
  claim numerator * grains_in(halvings)
    == numerator * power(2, more_halvings - halvings) * grains_in(more_halvings)

  big.exponents_add(2, more_halvings - halvings, Size.largest() - more_halvings)
}

proof fn cancels_another_two(n: Int, twos: Int) {
  require n >= 0, twos >= 0
  require n / power(2, twos) * power(2, twos) == n, n / power(2, twos) % 2 == 0
  claim n / power(2, twos + 1) * power(2, twos + 1) == n

  big.division_by_product(n, power(2, twos), 2)
}

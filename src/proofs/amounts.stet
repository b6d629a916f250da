// Why a printed number reads back as itself.
part of amounts

proof fn commas_are_skipped(n: Int) {
  require n >= 0
  claim decimal_with_commas(n).filter(c => c.is_digit()) == decimal(n)

  decimal_without_commas(n)
}

proof fn whole_reads_back(n: Int) {
  require n >= 0
  claim reads_as_whole(decimal_with_commas(n), n)

  commas_are_skipped(n)
}

proof fn two_places_read_back(whole: Int, part: Int) {
  require whole >= 0, 0 <= part < 100
  claim reads_as_hundredths(
    decimal_with_commas(whole) + "." + zero_padded(part, 2),
    100 * whole + part,
  )

  commas_are_skipped(whole)
  decimal_back(whole)
  number_reads_back(part, 2)
  places = zero_padded(part, 2)
  prove places.size == 2 and 10 * digit_of(places[0]) + digit_of(places[1]) == part
  prove value_of_digits(decimal(whole) + places, 10) == 100 * whole + part
}

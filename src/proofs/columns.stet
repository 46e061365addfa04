// The lemmas for columns.stet.

part of columns

proof fn stay_given(
  given: [List<Column>],
  nominated: [List<Id>],
  before: Plan,
  after: Plan,
  tile_size: Int,
) {
  require are_given(given, nominated, before, tile_size), after.keeps_all_of(before)
  claim are_given(given, nominated, after, tile_size)
}

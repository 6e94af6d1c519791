type Edge = Int where 0 <= it <= 6
const edges = [0, 1, span_size - 1, span_size, span_size + 1, 64 * span_size, 65 * span_size - 1]

test "the lowest number is found in any span" (steps: List<(Bool, Edge)>) {
  var vacancies = Vacancies.new(), model = Set<Int>()
  for (is_added, edge) in steps {
    if is_added {
      vacancies.add(edges[edge])
      model.add(edges[edge])
    } else {
      vacancies.remove(edges[edge])
      model.swap_remove(edges[edge])
    }

    expect vacancies.lowest() == model.keys().min()

    // A span that was left behind would only slow the search.
    expect Set.of(vacancies.spans.list().map(span => Int(span)))
      == Set.of(model.map(number => number / span_size))
  }
}

// Why a stratum's chances add up to its share when some of its units are marked.

part of plan

proof fn marks_split(units: [Unit], positions: [Size], rate: Int, whole: Int) {
  require every position in positions { position < units.size and units[position].size >= 1 }

  spec sizes = positions.filter_map(position => size_unless_marked(units[position]))
  spec marked = marked_count(units, positions)
  claim sizes.size == positions.size - marked
  claim sizes.sum() <= positions.sum(position => units[position].size)
  claim positions.sum(position => length_of(units[position], rate, whole))
    == marked * whole + total_parts(sizes, rate, whole)

  if positions.size > 0 {
    marks_split(units, positions[..positions.size - 1], rate, whole)
  }
}

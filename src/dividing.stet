// Divides a file into parts, going by what each chain costs on each cell.
import ./costs { Costs, Plan }
import ./packed { entry_size, max_parts }

// Returns the baseline, which is the smaller of the first two, unless there's a plan that's at
// least 1% smaller.
pub fn choose(costs: Costs, unfiltered: Plan, usual: Plan) -> Plan {
  claim result.size <= unfiltered.size and result.size <= usual.size
  claim (result == unfiltered and unfiltered.size <= usual.size)
    or (result == usual and usual.size < unfiltered.size)
    or 100 * result.size <= 99 * min(unfiltered.size, usual.size)

  baseline = if usual.size < unfiltered.size { usual } else { unfiltered }
  divided = costs.plan(edges_of_parts(costs))
  if divided.size <= baseline.size - baseline.size.ceil_div(100) { divided } else { baseline }
}

// Every cell starts as a part. Then the two neighbors that lose least by it are joined, over and
// over, until each edge that's left earns its place and there aren't too many.
fn edges_of_parts(costs: Costs) -> List<Size> {
  (count, total) = (costs.cells.count(), costs.least_total())
  var edges = List.filled_by(count + 1, cell => Size(cell))
  var seams = List.filled_by(count - 1, part => seam_after(costs, edges, part, total))
  while seams.find_min_by(seam => (seam.earns_its_place, seam.saving)) is some(part) {
    if seams[part].earns_its_place and seams.size < max_parts { break }
    _ = seams.remove(part)
    _ = edges.remove(part + 1)
    for neighbor in max(part - 1, 0)..min(part + 1, seams.size) {
      seams[neighbor] = seam_after(costs, edges, neighbor, total)
    }
  }

  edges
}

// The edge between two parts, and how much the packed file would grow without it.
data Seam { saving: Int, earns_its_place: Bool }

// On a steady signal, chains that are nearly as good as each other lead in turn by chance. So an
// edge has to save more than an eighth of the smaller of its parts, or else 1% of the total.
fn seam_after(costs: Costs, edges: [Size], part: Size, total: Size) -> Seam {
  (first, middle, end) = (edges[part], edges[part + 1], edges[part + 2])
  (left, right) = (costs.least(first, middle), costs.least(middle, end))
  saving = costs.least(first, end) - left - right - entry_size
  Seam { saving, earns_its_place: saving > min(min(left, right) / 8, total / 100) }
}

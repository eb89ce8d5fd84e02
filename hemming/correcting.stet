// Corrects the hemlines by how they hung once they were cut.

import ../fitting/shape { ClothPoint }
import ./hemline { Hemline, untucked_heights }
import ./sharing { mean_line }

// The points along a hemline as it hung, on each piece that was cut from its template.
pub type Copies = List<List<ClothPoint>>

// Moves each line by `share` of how far it hung from the height. `hung` has one for each line.
pub fn correct(edit lines: [Hemline], hung: [Copies], height: F64, share: F64) {
  for group in centered_together(hung) {
    target = height - skew(group.flat_map(i => hung[i].flat_map(untucked_heights)))
    for i in group {
      lines[i] = mean_line(hung[i].map(points => lines[i].corrected(points, target, share)))
    }
  }
}

// Returns the lines in groups, each of which is centered on the height. One piece of a set may hang
// apart from the rest, so a shared line is a group by itself. All the other lines make one group.
fn centered_together(hung: [Copies]) -> List<List<Size>> {
  lines = List.filled_by(hung.size, i => Size(i))
  lines.group_by(i => if hung[i].size > 1 { some(i) } else { none }).values()
}

// A smooth line follows a hem's mean, but it's the highest and lowest points that count. This
// returns how far above the mean their middle is.
fn skew(heights: [F64]) -> F64 {
  sorted = heights.sorted_by(height => height)
  (sorted[0] + sorted[sorted.size - 1]) / 2.0 - heights.sum() / F64(heights.size)
}

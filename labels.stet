// Sets of labels, compared by Jaccard's index.

import ./score { Similarity, fraction }

// The labels are in order, with no repeats. One of these is made for each record that's compared,
// and sorting a few labels costs less than building a hash table.
pub type Labels { sorted: List<Text> }

pub fn Labels.of(take labels: List<Text>) -> Labels {
  // Splitting an empty text gives one empty label, which two records mustn't be said to share.
  labels.retain(label => not label.is_empty())
  labels.sort()
  labels.dedup()
  Labels { sorted: labels }
}

// Of the labels that either set has, the share that both have. Two empty sets are the same.
pub fn Labels.similarity(self, other: Labels) -> Similarity {
  in_both = count_in_both(@sorted, other.sorted)
  in_either = @sorted.size + other.sorted.size - in_both
  if in_either == 0 { 1.0 } else { fraction(in_both, in_either) }
}

fn count_in_both(a: [Text], b: [Text]) -> Size {
  claim result <= min(a.size, b.size)

  var count = 0, i = 0, j = 0
  while i < a.size and j < b.size {
    decreases a.size - i + b.size - j

    if a[i] == b[j] {
      count += 1
      i += 1
      j += 1
    } else if a[i] < b[j] {
      i += 1
    } else {
      j += 1
    }
  }

  count
}

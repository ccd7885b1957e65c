// Sets of labels, compared by Jaccard's index.

import ./blank { is_blank, is_blank_spec }
import ./score { Similarity, float_of, fraction }

// The labels are in order, with no repeats. One of these is made for each record that's compared,
// and sorting a few labels costs less than building a hash table.
pub type Labels { pub readonly sorted: List<Text> }
  claim is_ascending(@sorted)

pub fn Labels.of(take labels: List<Text>) -> Labels {
  claim identical(result.sorted, members_of(old labels))

  // A stray separator leaves a blank label, which two records mustn't be said to share.
  labels.retain(label => not is_blank(label))
  labels.sort()
  labels.dedup()
  proof same_members_sorted(labels, members_of(old labels), (a, b) => a < b)
  Labels { sorted: labels }
}

// Of the labels that either set has, the share that both have. Two empty sets are the same.
pub fn Labels.similarity(self, other: Labels) -> Similarity {
  claim identical(result, jaccard(@sorted, other.sorted))

  // In a ranking, self is the target, which mustn't be read through for every candidate.
  in_both = count_in_both(other.sorted, @sorted)
  in_either = @sorted.size + other.sorted.size - in_both
  if in_either == 0 { 1.0 } else { fraction(in_both, in_either) }
}

// This stops at the first label that's lacking, so a large wanted set costs a small one little.
pub fn Labels.has_all(self, wanted: Labels) -> Bool {
  claim result == every label in wanted.sorted { @sorted.has(label) }

  wanted.sorted.all(label => @has(label))
}

fn Labels.has(self, label: Text) -> Bool {
  claim result == @sorted.has(label)

  at = @sorted.partition_point(other => other < label)
  at < @sorted.size and @sorted[at] == label
}

// Looks for each of a's labels in b by binary search, so that b's size costs little.
fn count_in_both(a: [Text], b: [Text]) -> Size {
  proved require is_ascending(a) and is_ascending(b)
  claim result <= min(a.size, b.size)
  claim result == a.count(label => b.has(label))

  var count = 0, j = 0
  for i, label in a {
    // The count is right so far, and none of a's remaining labels can be before j.
    invariant count == a[..i].count(earlier => b.has(earlier))
    invariant count <= j <= b.size
    invariant every k in 0..j {
      every m in i..a.size { b[k] < a[m] }
    }

    j += b[j..].partition_point(other => other < label)
    if j < b.size and b[j] == label {
      count += 1
      j += 1
    }
  }

  count
}

spec fn is_ascending(labels: [Text]) -> Bool {
  every j in 0..labels.size {
    every i in 0..j { labels[i] < labels[j] }
  }
}

// Each label that isn't blank, once.
pub spec fn members_of(labels: [Text]) -> [Text] {
  claim is_ascending(result)
  claim every label in result { not is_blank_spec(label) and labels.has(label) }
  claim every label in labels { is_blank_spec(label) or result.has(label) }

  last = labels.last() else return []
  others = members_of(labels[..labels.size - 1])
  if is_blank_spec(last) { return others }
  others.filter(label => label < last) + [last] + others.filter(label => label > last)
}

// Jaccard's index of two lists that have no repeats.
pub spec fn jaccard(a: [Text], b: [Text]) -> F64 {
  in_both = b.count(label => a.has(label))
  if a.size + b.size == 0 { 1.0 } else { float_of(in_both) / float_of(a.size + b.size - in_both) }
}

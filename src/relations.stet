// Works out which groups overlap, and which contain others.
import bitset { BitSet }

// In these rules, `memberships` has the groups of each cluster.
pub spec fn share_an_item(memberships: [BitSet], a: Int, b: Int) -> Bool {
  any groups in memberships { groups.has(a) and groups.has(b) }
}

spec fn is_subset(memberships: [BitSet], inner: Int, outer: Int) -> Bool {
  every groups in memberships {
    if groups.has(inner) { groups.has(outer) }
  }
}

// Of two groups with the same items, the one that was named first goes outside.
pub spec fn goes_inside(memberships: [BitSet], inner: Int, outer: Int) -> Bool {
  is_subset(memberships, inner, outer)
    and (outer < inner or not is_subset(memberships, outer, inner))
}

pub type Relations {
  pub readonly memberships: List<BitSet>,
  pub readonly overlapping: List<BitSet>,  // for each group, those that it shares an item with
  pub readonly containers: List<BitSet>,   // for each group, those that it goes inside
  pub readonly outer_first: List<Size>,    // the groups, each after all of its containers
}
  claim @containers.size == @overlapping.size
  claim every a in 0..@overlapping.size {
    every b in 0..@overlapping.size {
      @overlapping[a].has(b) == share_an_item(@memberships, a, b)
        and @containers[a].has(b) == goes_inside(@memberships, a, b)
    }
  }

  // `outer_first` has each group once, and none comes before a group that it goes inside.
  claim every group: Size {
    @outer_first.count_of(group) == Int(group < @overlapping.size)
  }
  claim every later in 0..@outer_first.size {
    every earlier in 0..later {
      not goes_inside(@memberships, @outer_first[earlier], @outer_first[later])
    }
  }

pub fn Relations.of(memberships: [BitSet], group_count: Size) -> Relations {
  claim identical(result.memberships, memberships) and result.group_count() == group_count

  overlapping = List.filled_by(group_count, group => overlapping_with(memberships, group))
  supersets = List.filled_by(group_count, group => supersets_of(memberships, group, group_count))
  containers = List.filled_by(group_count, group => containers_of(supersets, group))
  outer_first = outer_first_of(memberships, group_count)
  Relations { memberships, overlapping, containers, outer_first }
}

pub fn Relations.group_count(self) -> Size { @overlapping.size }

fn overlapping_with(memberships: [BitSet], group: Int) -> BitSet {
  claim every other: Int {
    result.has(other) == share_an_item(memberships, group, other)
  }

  var found = BitSet.new()
  for groups in memberships {
    if groups.has(group) { found.add_all(groups) }
  }

  found
}

// Returns the groups that have all of this one's items, including itself.
fn supersets_of(memberships: [BitSet], group: Int, group_count: Size) -> BitSet {
  claim every other in 0..group_count { result.has(other) == is_subset(memberships, group, other) }

  var found = BitSet.new().complement(group_count)
  for groups in memberships {
    if groups.has(group) { found.retain_all(groups) }
  }

  found
}

fn containers_of(supersets: [BitSet], group: Size) -> BitSet {
  claim every other in 0..supersets.size {
    result.has(other)
      == (supersets[group].has(other) and (other < group or not supersets[other].has(group)))
  }

  var found = BitSet.new()
  for other in 0..supersets.size {
    if supersets[group].has(other) and (other < group or not supersets[other].has(group)) {
      found.add(other)
    }
  }

  found
}

fn outer_first_of(memberships: [BitSet], group_count: Size) -> List<Size> {
  claim every group: Size { result.count_of(group) == Int(group < group_count) }
  claim every later in 0..result.size {
    every earlier in 0..later { not goes_inside(memberships, result[earlier], result[later]) }
  }

  // A container is in more clusters than what it contains, or in as many and was named first.
  in_order = List.filled_by(group_count, group => Size(group))
  in_order.sorted_by(group => (-memberships.count(groups => groups.has(group)), group))
}

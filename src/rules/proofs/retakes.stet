// Terms for the proofs in retakes.stet.
part of retakes

spec fn includes(kept: [Int], chosen: Set<Int>) -> Bool {
  every at in chosen { kept.has(at) }
}

spec fn are_positions(kept: [Int], size: Int) -> Bool {
  kept.all_distinct(at => at) and every at in kept { 0 <= at < size }
}

spec fn is_symmetric(table: [List<Bool>]) -> Bool {
  (every row in table { row.size == table.size }) and every i in 0..table.size {
    every j in 0..table.size { table[i][j] == table[j][i] }
  }
}

spec fn are_cliques(groups: [List<Int>], are_same: [List<Bool>]) -> Bool {
  every group in groups {
    every one in group {
      every other in group { one == other or are_same[one][other] }
    }
  }
}

spec fn are_apart(groups: [List<Int>], are_same: [List<Bool>]) -> Bool {
  every i in 0..groups.size {
    every j in 0..groups.size {
      every one in groups[i] {
        every other in groups[j] { i == j or (one != other and not are_same[one][other]) }
      }
    }
  }
}

// Terms and lemmas for the proofs in required.stet.
part of required

spec fn drops(own: Text, other: Text, one_way: Map<Text, Set<Text>>) -> Bool {
  one_way.get(own) is some(courses) and courses.has(other)
}

spec fn is_transitive(one_way: Map<Text, Set<Text>>) -> Bool {
  every from: Text {
    every via: Text {
      every to: Text {
        if drops(from, via, one_way) and drops(via, to, one_way) { drops(from, to, one_way) }
      }
    }
  }
}

proof fn one_way_is_transitive(one_way: Map<Text, Set<Text>>, links: [Equivalence]) {
  require every course, others in one_way {
    every other: Text {
      others.has(other) == equivalence.leads_one_way(course, other, links)
    }
  }

  claim is_transitive(one_way) by {
    prove every from: Text {
      every via: Text {
        every to: Text {
          if drops(from, via, one_way) and drops(via, to, one_way) { drops(from, to, one_way) }
        }
      }
    } by {
      equivalence.chains_join(from, via, to, links)

      // A chain back from `to` would give one back from `via`.
      equivalence.chains_join(via, to, from, links)
    }
  }
}

// A student's total of credits. It's given no program, catalog or exception, so two courses are
// attempts at one only if the audit of every program would say so.
import ./credit { Credits }
import ./equivalence { Chains, Equivalence }
import ./placement { Completions }
import ./requirement { Completion }
import ./selection { Attempts }

pub fn credits_earned(
  completions: Completions,
  repeatable: Set<Text>,
  links: [Equivalence],
) -> Credits {
  attempts = Attempts {
    credits: completions.map(taken => taken.credits),
    are_same: compare_all(completions, repeatable, links),
  }

  attempts.best_choice().keys().sum(at => completions[at].credits)
}

// For each two completions, whether they're attempts at one course.
fn compare_all(
  completions: [Completion],
  repeatable: Set<Text>,
  links: [Equivalence],
) -> List<List<Bool>> {
  // A course may count as thousands of others, and only those that were passed matter here.
  passed = Set.of(completions.map(taken => copy taken.course))
  names = completions.map(taken => Set.of(taken.names.filter(name => passed.has(name))))

  chains = Chains(links)
  is_retaken_by = completions.map(taken => {
    reach = chains.reach_of(taken.course)
    List.filled_by(completions.size, other => {
      not repeatable.has(taken.course)
        and names[other].has(taken.course)
        and reach.all.has(completions[other].course)
    })
  })

  List.filled_by(completions.size, one => List.filled_by(completions.size, other => {
    is_retaken_by[one][other] or is_retaken_by[other][one]
  }))
}

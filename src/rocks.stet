// The site's kinds of rock, and the rule that chooses a support class.

// Of two classes, the one with the higher `demand` is the more demanding.
pub data SupportClass { name: Text, demand: Int, measures: Text }

pub data Rock { name: Text, support: SupportClass }

// A position in the site's list of rocks.
pub type RockId = Int

// What the crew is told about one meter. Both lists are in the order of the site's rocks.
pub data Outlook {
  expected: List<RockId>,  // what's there if every estimate is right
  possible: List<RockId>,  // what else uncertainty allows
  support: SupportClass,
}

pub fn Outlook.names(self, rock: RockId) -> Bool { @expected.has(rock) or @possible.has(rock) }

// Sums up the rocks that were found, which may come in any order and more than once.
pub fn Outlook.of(rocks: [Rock], expected: [RockId], allowed: [RockId]) -> Outlook {
  // Just the rocks that were found are named.
  claim every id in 0..rocks.size {
    result.expected.has(id) == expected.has(id)
      and result.possible.has(id) == (allowed.has(id) and not expected.has(id))
  }

  claim is_most_demanding(rocks, result)

  ids = List.filled_by(rocks.size, id => id)
  found = ids.filter(id => expected.has(id) or allowed.has(id))
  worst = found.max_by(id => rocks[id].support.demand) else panic("there's rock everywhere")
  Outlook {
    expected: ids.filter(id => expected.has(id)),
    possible: ids.filter(id => allowed.has(id) and not expected.has(id)),
    support: rocks[worst].support,
  }
}

// No rock that's named needs more support than is shown, and one of them needs just that.
pub spec fn is_most_demanding(rocks: [Rock], outlook: Outlook) -> Bool {
  every id, rock in rocks {
    if outlook.names(id) { rock.support.demand <= outlook.support.demand }
  } and any id, rock in rocks { outlook.names(id) and rock.support == outlook.support }
}

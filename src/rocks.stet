// The site's kinds of rock, and the rule that chooses a support class.

// Of two classes, the one with the higher `demand` is the more demanding.
pub data SupportClass { name: Text, demand: Int, measures: Text }

pub type Color = Text where is_hex_color(it), "must be written as #rrggbb"

fn is_hex_color(text: Str) -> Bool {
  digits = text.strip_prefix("#") else return false
  digits.size == 6 and digits.parse_digits(16) is not none
}

// Each path fills a tile of 16 by 16 pixels.
pub table Hatching | path: Str {
  bricks           | "M0 4H16M0 12H16M4 4V12M12 0V4M12 12V16"
  slanted_bricks   | "M0 4H16M0 12H16M6 4L2 12M12 0L10 4M14 12L12 16"
  dashes           | "M1 4H7M9 12H15"
  dots             | "M3 4h1v1h-1ZM11 12h1v1h-1ZM12 3h1v1h-1ZM4 11h1v1h-1Z"
  waves            | "M0 8Q4 3 8 8T16 8"
  triangles        | "M2 7L7 6L4 2ZM10 10L14 11L11 15Z"
  crosses          | "M2 4H6M4 2V6M10 12H14M12 10V14"
  rising           | "M0 16L16 0"
  falling          | "M0 0L16 16"
  upright          | "M4 0V16M12 0V16"
  lattice          | "M0 16L16 0M0 0L16 16"
}

pub data Rock {
  name: Text,
  support: SupportClass,
  color: Color? = none,
  hatching: Hatching? = none,
}

// A position in the site's list of rocks.
pub type RockId = Int

// What the crew is told about one meter. Both lists are in the order of the site's rocks.
pub data Outlook {
  expected: List<RockId>,  // what's there if every estimate is right
  possible: List<RockId>,  // what else uncertainty allows
  support: SupportClass,
}

pub fn Outlook.names(self, rock: RockId) -> Bool { @expected.has(rock) or @possible.has(rock) }

// Sums up the rocks that were found, which may come in any order and more than once.
pub fn Outlook.of(rocks: [Rock], expected: [RockId], allowed: [RockId]) -> Outlook {
  // Just the rocks that were found are named.
  claim every id in 0..rocks.size {
    result.expected.has(id) == expected.has(id)
      and result.possible.has(id) == (allowed.has(id) and not expected.has(id))
  }

  claim names_each_once_in_order(rocks, result)
  claim is_most_demanding(rocks, result)

  ids = List.filled_by(rocks.size, id => id)
  found = ids.filter(id => expected.has(id) or allowed.has(id))
  worst = found.max_by(id => rocks[id].support.demand) else panic("there's rock everywhere")
  Outlook {
    expected: ids.filter(id => expected.has(id)),
    possible: ids.filter(id => allowed.has(id) and not expected.has(id)),
    support: rocks[worst].support,
  }
}

// Only the site's rocks are named, each in just one list and just once, in the site's order.
pub spec fn names_each_once_in_order(rocks: [Rock], outlook: Outlook) -> Bool {
  is_in_site_order(rocks, outlook.expected)
    and is_in_site_order(rocks, outlook.possible)
    and every id in outlook.expected { not outlook.possible.has(id) }
}

spec fn is_in_site_order(rocks: [Rock], ids: [RockId]) -> Bool {
  every id in ids { 0 <= id < rocks.size } and every later in 0..ids.size {
    every earlier in 0..later { ids[earlier] < ids[later] }
  }
}

// No rock that's named needs more support than is shown, and one of them needs just that.
pub spec fn is_most_demanding(rocks: [Rock], outlook: Outlook) -> Bool {
  every id, rock in rocks {
    if outlook.names(id) { rock.support.demand <= outlook.support.demand }
  } and any id, rock in rocks { outlook.names(id) and rock.support == outlook.support }
}

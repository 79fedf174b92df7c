// Words the warnings about a description and its log.
part of geology

// Signs that the description may not say what its author meant.
pub fn Geology.warnings(self) -> List<Text> {
  var found = List<Text>()
  for older in @faults { found += @side_warnings(older.item.name, older.evidence) }

  for index, layer in @layers {
    name = @name_of(:base(index))
    found += @side_warnings(name, layer.evidence)
    (home, given) = (layer.evidence.description.anchor.home, layer.item.base.point)
    base = layer.evidence.expected_in(home)
    point = given - base.normal * base.height_of(given)
    cover = @layers[..index].first_where(earlier => {
      earlier.evidence.expected_in(home).height_of(point) > on_plane_distance
    }) else continue

    found.push(
      "{name}: its point is inside {cover.item.name}, which is listed earlier and hides it"
    )
  }

  found
}

fn Geology.side_warnings(self, name: Str, evidence: Evidence) -> List<Text> {
  @wall_warnings(name, evidence.description.anchor)
    + evidence.finds.flat_map(find => @wall_warnings(find.name, find))
}

fn Geology.wall_warnings(self, name: Str, anchor: Anchor) -> List<Text> {
  var found = List<Text>()
  for index, expected in anchor.home {
    younger = @faults[index].item
    if anchor.possible_homes.all(home => home[index] == expected) { continue }
    found.push(
      "{name}: its point may be on either side of {younger.name}, and both sides are allowed for"
    )
  }

  found
}

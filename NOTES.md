# Notes

## Rules that must always hold
1. The table covers every meter of the tunnel once, with no gaps or overlaps.
2. Where uncertainty allows several kinds of rock, the most demanding of their support classes is shown.
3. Face drawings and the table name the same rocks at the same distance.
4. If the mountain is as described and logged, within the stated uncertainties, the crew never meets a rock that the table doesn't name for that meter, or a boundary outside the distances listed for it. That holds whichever side of a fault a given point turns out to be on, even if it's the plane's own uncertainty that puts it there. Each meter of a curve is taken as straight and the bore isn't widened, so on a curve it holds for what reaches deeper into the outer wall than (R + W/2) / 8R² meters, where R is the radius and W the bore's width. A grade adds to that depth, and README.md's known limits give figures.
5. On the same terms, no entry of the log conflicts.
6. A description with a gap in it, such as a rock with no support class, is refused and not guessed at.
7. A run that fails never leaves half a sheet, and no run overwrites the site's description.
8. Wherever a face or the section shows a rock's hatching, that rock is expected at that spot.
9. No forecast is ever written from a description that its own log conflicts with, whether the entry is confirmed or not.
10. No meter ever gets lighter support, or fewer rocks, because of a find that isn't confirmed. The other entries' results are just as they'd be without it, and unless it conflicts, so are the tables, drawings and warnings.

## Other rules
### Uncertainty
- An uncertainty is a hard limit, not a standard deviation. Errors are added up as if all could reach their limits at once, and nothing beyond that is forecast. So "possible" may name a rock a little earlier or later than it could really be met.
- An uncertain tilt is reckoned for the farthest part of a ball around each meter.
- What a fault's tilt may do to its slip counts equally to both sides of an older plane. So across a fault that may be flat, a plane is possible up to twice the slip to each side of where it's expected, though it could only get that far on one.
- An upright fault's slip is taken to swing by just the arc of its tilt. With an oblique rake and a tilt of over 72 degrees it can swing a little farther, and that's allowed for, since rule 4 comes first.
- A point's side of a fault doesn't narrow down where that fault may be, where the point's own plane may be, or which side another point is on. Nor does its side of one fault use up its uncertainty for the next. That can only name more rocks.

### Faults and finds
- A fault whose `slip` is left out doesn't divide blocks, so an expected plane never steps at one. A `slip` with a distance of 0 divides them like any other, so finds can make an expected plane step there.
- A point is on a fault if it's within a millimeter of where a fault that displaces it is expected, with that fault's own finds taken. A plane's point or a confirmed find is then refused, by `log` too. An unconfirmed find isn't, and may be in either wall. Its "Off by" is measured in the footwall, unless it's more than a micrometer into the hanging wall.
- If a fault's finds move it off a point that it's still certain to pass through, that point may be on either side.
- A find that falls short by no more than a hundredth of a millimeter counts as just reaching.
- A find that may be on either side of a fault agrees if it does on any of them. On that one side, a base has to be both within reach and not hidden. Its block, for what's expected and for "Off by", is the one that the best estimates put it in.
- Only a single earlier layer can make a find of a base conflict by hiding it. Two layers that only hide it together don't, and nor does a fault's zone.
- Where a tilt is uncertain, how near the expected plane may pass to a find is judged at that find's place. Elsewhere, it may then lie outside what the finds allow. It's possible there too, but not in between.

### Names and warnings
- Names are matched without regard to case. Two rocks, classes, faults or entries of the log can't share a name, and two classes can't share a demand.
- A layer's base whose point is hidden by an earlier layer gets a warning, since the layers may be out of order. Both bases are taken where their finds make them expected. A find's own place gets no such warning.
- A find that conflicts gets no warning, and a run that's stopped by conflicts prints only those.

### Tables and drawings
- A last part of a meter counts as a whole meter, with the last leg carried on at its final radius and grade.
- Rock that reaches less than a micrometer into a meter isn't counted there.
- A boundary's earliest and latest distances are rounded outward to whole meters. A fault enters and leaves with the edges of its zone.
- The section is cut into panels of at most 250 m. It's true to scale unless its caption says otherwise.
- A fault or a base that lies in the section's own surface, to within a centimeter in a kilometer, gets no line there. The section shows the rock on its upper side, but kilometers along the plane, rounding can change that to the rock on its other side. A zone that the section runs along is hatched and named, with no line. A line may mark where the route curves out of such a plane or zone.
- On the drawings, a long name is wrapped at spaces and hyphens, or else inside a word.
- CSV is written for spreadsheets. It has a byte-order mark, and a name gets a leading apostrophe if it would be taken for a formula, or for a date in digits such as `7/4` or `2027-01-08`. A date with a month's name, such as `Jan 8`, gets none.

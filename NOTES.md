# Notes

## Open questions about the spec
- Should an upright fault with an oblique slip and a tilt of over 72 degrees keep its old forecast? The owner asked that upright faults keep theirs, but there a kept rake takes the slip a little past it. Today rule 4 comes first, so a little more is possible.

## Rules that must always hold
1. The table covers every meter of the tunnel once, with no gaps or overlaps.
2. Where uncertainty allows several kinds of rock, the most demanding of their support classes is shown.
3. Face drawings and the table name the same rocks at the same distance.
4. If the mountain is as described and logged, within the stated uncertainties, the crew never meets a rock that the table doesn't name for that meter, whichever side of a fault a given point turns out to be on, even if it's the plane's own uncertainty that puts it there. On a curve, this holds for rock that reaches deeper into the outer wall than (R + W/2) / 8R² meters, where R is the radius and W the bore's width. In a bore 10 m across, that's about 0.4 mm at a radius of 300 m, 4 mm at 40 m and 2 cm at 10 m. A grade adds to it: at 12% and a radius of 40 m, allow 5 mm at the wall and 1 cm at a flat floor.
5. On the same terms, a boundary is met only within distances listed for it. On a curve, this holds to the same depth: about 0.4 mm into the outer wall at a radius of 300 m, 4 mm at 40 m and 2 cm at 10 m.
6. A description with a gap in it, such as a rock with no support class, is refused and not guessed at.
7. A run that fails never leaves half a sheet, and no run overwrites the site's description.
8. Wherever a face or the section shows a rock's hatching, that rock is expected at that spot.
9. If the mountain is as described and logged, within the stated uncertainties, no entry of the log conflicts.
10. No forecast is ever written from a description that its own log conflicts with, whether the entry is confirmed or not.
11. No meter ever gets lighter support, or fewer rocks, because of a find that isn't confirmed. The other entries' results are just as they'd be without it, and unless it conflicts, so are the tables, drawings and warnings.

## Other rules
- An uncertainty is a hard limit, not a standard deviation. All errors may reach their limits at once, and nothing beyond them is forecast.
- Each meter of a curve is taken as straight, and the bore isn't widened to make up for that.
- A last part of a meter counts as a whole meter, with the last leg carried on at its final radius and grade.
- Errors are added up without asking whether they can all happen together, so "possible" may name a rock a little earlier or later than it could really be met. An uncertain tilt is reckoned for the farthest part of a ball around each meter.
- What a fault's tilt may do to its slip counts equally to both sides of an older plane. So across a fault that may be flat, a plane is possible up to twice the slip to each side of where it's expected, though it could only get that far on one.
- A point's side of a fault doesn't narrow down where that fault may be, where the point's own plane may be, or which side another point is on. Nor does its side of one fault use up its uncertainty for the next. That can only name more rocks.
- A plane's point, or a confirmed find's place, that's within a millimeter of where a fault that displaces it is expected is refused, by `log` too. The fault's own finds count in that. If they move it off a point that it's still certain to pass through, that point may be on either side.
- An unconfirmed find that's within a millimeter of such a fault isn't refused, and may be in either wall. Its "Off by" is measured in the footwall, unless it's more than a micrometer into the hanging wall.
- A find that falls short by no more than a hundredth of a millimeter counts as just reaching.
- A find that may be on either side of a fault agrees if it does on any of them. On that one side, a base has to be both within reach and not hidden. Its block, for what's expected and for "Off by", is the one that the best estimates put it in.
- Only a single earlier layer can make a find of a base conflict by hiding it. Two layers that only hide it together don't, and nor does a fault's zone.
- A fault with no slip doesn't divide blocks, so an expected plane never steps at one.
- Where a tilt is uncertain, how near the expected plane may pass to a find is judged at that find's place. Elsewhere, it may then lie outside what the finds allow. It's possible there too, but not in between.
- A find that conflicts gets no warning, and a run that's stopped by conflicts prints only those.
- An entry that has a `rock` can't have a `boundary`, an `uncertainty` or `confirmed`.
- A `confirmed` of null is refused like any other value but true or false. It isn't taken as left out.
- Names are matched without regard to case. Two rocks, classes, faults or entries of the log can't share a name, and two classes can't share a demand.
- Numbers are refused only outside ranges that no site comes near: a route of up to 1,000 km, grades of up to 100%, a profile of 0.1 to 1,000 m and coordinates within 100,000 km. A curve's radius has to be at least 1 m, and more than half the bore's width.
- A layer's base whose point is hidden by an earlier layer gets a warning, since the layers may be out of order. Both bases are taken where their finds make them expected. A find's own place gets no such warning.
- Rock that reaches less than a micrometer into a meter isn't counted there.
- A boundary's earliest and latest distances are rounded outward to whole meters. A fault enters and leaves with the edges of its zone.
- The section is cut into panels of at most 250 m. It's true to scale unless its caption says otherwise.
- A fault or a base that lies in the section's own surface, to within a centimeter in a kilometer, gets no line there, and the section shows the rock on its upper side. A zone that the section runs along is hatched and named, with no line. A line may mark where the route curves out of such a plane or zone.
- On the drawings, a long name is wrapped at spaces and hyphens, or else inside a word.
- CSV is written for spreadsheets: it has a byte-order mark, and a name that would be taken for a formula or a date gets a leading apostrophe.

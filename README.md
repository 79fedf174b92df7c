# facecast

Projects rock layers and faults onto a tunnel's route, and draws what the crew should meet: a
lengthwise section, the digging face, and a table of rocks and support classes by distance.

Build it with `stet build`, which writes the program to tmp/main. Then:

    tmp/main sheets examples/hochjoch.json --out tmp/sheets.html
    tmp/main sheets examples/hochjoch.json --from 1180 --to 1230 --every 5 --out tmp/shift.html
    tmp/main table examples/hochjoch.json
    tmp/main boundaries examples/hochjoch.json --csv
    tmp/main section examples/hochjoch.json --from 1100 --to 1300 --out tmp/section.svg
    tmp/main face examples/hochjoch.json 1207 --out tmp/face.svg
    tmp/main log examples/hochjoch.json

`sheets` puts everything on one page to print from a browser, with a face in the middle of each row
of the table. `--from` and `--to` choose what's drawn, and the whole tunnel's table still follows at
the end, with the log after it if that has entries. The other commands each write one part. Without
`--out`, they write to standard output.

    From (m)  To (m)  Length (m)  Support  Expected                             Also possible
        1000    1043          43  SK2      Limestone
        1043    1049           6  SK3      Limestone                            Marl
        1049    1068          19  SK3      Limestone; Marl

A rock is *expected* if it's anywhere in the bore when every estimate is right, and *possible* if
uncertainty could bring it there. The support class is the most demanding of both kinds. The face at
1207 stands for the meter from 1207 to 1208. Each rock on it has its number from the key. Where
that doesn't fit on the rock, it stands left of the face, with a line to a dot in the rock.

The exit code is 1 for a mistake in the description, which has to be UTF-8, or for a conflict with
its log. It's 2 for a mistake on the command line, and 3 if a file can't be read or written.
Warnings go to standard error and onto the sheets.

## Describing a site

Start from [examples/hochjoch.json](examples/hochjoch.json), an invented tunnel. Lengths are in
meters, and directions in degrees clockwise from north. Chainage is level distance along the route.
A field marked ? may be left out.

| Field | Holds |
|-|-|
| `name` | The title of the sheets. |
| `profile` | `shape` "circle" with `diameter`, or "arch" with `width` and `height`. It stands plumb, with the route through the middle of its width and height. |
| `route.start` | `east`, `north`, `elevation`, `azimuth` and a whole `chainage`? |
| `route.legs` | Each has a `kind`, a `length` and a `grade`? in percent. A "straight" needs no more. An "arc" has a `turn` ("left" or "right") and a `radius`. A "spiral" has a `turn`, a `start_radius`? and an `end_radius`?, and is straight at an end that has none. |
| `support_classes` | `name`, `demand` (a whole number, higher for more demanding) and `measures`? |
| `rocks` | `name`, `support_class`, `color`? as "#rrggbb", and `hatching`?: bricks, slanted_bricks, dashes, dots, waves, triangles, crosses, rising, falling, upright or lattice. |
| `layers` | From the top down: `rock`, `name`?, and the plane of its `base`. The last has no base. With `overturned`? true, a layer lies under its base. Where planes cross, the earlier layer wins. |
| `faults`? | Youngest first: `name`, `plane`, `slip`? and `zone`? A fault displaces every layer, and the faults after it. |
| a `slip` | The `distance` that the hanging wall has moved, its `uncertainty`, and its `rake`: -90 for normal, 90 for reverse, 0 for left-lateral and 180 for right-lateral. |
| a `zone` | The crushed `rock` around the plane, its whole `width`, and that width's `uncertainty`. |
| `log`? | What was met: a unique `name`, a place, and either a `rock`, or a `boundary` with its `uncertainty` and `confirmed`? |
| a place | A `chainage`, meters `right`? of the axis and `up`? from it, looking ahead, and a `hole`? It may be outside the bore. |
| a `hole` | The place is `depth` meters farther, straight toward `azimuth`, at `rise` degrees above level (-90 to 90). |

A plane has a `dip` and a `dip_direction`. The upper side of an upright one faces its dip direction.
Say where it is **today**, in any fault block: by the `chainage` where it crosses the axis, or by a
`point` with `east`, `north` and `elevation`. Its `uncertainty` is how far it may lie to either side,
measured square to the plane however that's tilted, and its `angle_uncertainty`? is how far it may
tilt about that point.

A tilted fault's slip may be tilted along with it, or may keep its `rake`, measured from the tilted
strike. Both are allowed for. On a gentle dip, that matters a lot: at a dip of 15, a tilt of 5
degrees can turn the strike by 20. A fault that may be tilted flat may dip in any direction, and one
that may lean past upright keeps its hanging wall.

To decide which side of a fault that point is on, it's taken to be anywhere within the plane's own
`uncertainty`, in any direction. That adds to the fault's uncertainties. If the point may then be on
either side of a fault that displaces the plane, both sides are allowed for, with a warning, and on
each the plane keeps its whole uncertainty. Only just reaching the fault isn't crossing it. What's
expected goes by the best estimates. The boundary, or an older fault's zone, is possible at each
place where it could lie, and not between them.

**The point is taken to be no farther off than the plane's `uncertainty`,** even where a flat-lying
base's crossing could move much farther along the axis. If the plane may have been found beyond a
fault that's farther away than that, raise either uncertainty until the two reach past each other.

The limit is six faults in doubt at once: six that one point, or one meter of the bore, may be on
either side of. Once there are 64 combinations of sides, each further fault is taken to have any
slip from none to all of it. That can name more rocks and longer stretches for a boundary, but never
fewer or shorter.

Faults in doubt also take time. On four cores, the sheets of a 57 km tunnel with 150 layers and 60
faults take about 3 seconds if the faults cross it nearly square, and about 25 if they strike in any
direction, give or take 5 degrees.

## Logging what was met

    "log": [
      { "name": "Face 1020", "rock": "Limestone", "chainage": 1020, "up": -3 },
      { "name": "P1", "boundary": "Joch fault", "uncertainty": 0.5, "chainage": 1160,
        "right": 2, "up": 1, "hole": { "depth": 48, "azimuth": 172, "rise": 3 } }
    ]

An entry with a `boundary` is a *find*: that boundary passes within `uncertainty` of the place. For
a fault, that's the middle of its zone. Name it as `boundaries` does. If two layers share a rock,
give each a `name`, so that their bases can be told apart.

A find describes its plane once more, with the same dip, dip direction and `angle_uncertainty`, and
all that's said above about a point near a fault holds for it. The plane may then lie only where its
description and all its finds allow. Across a fault, each of them is less certain. In the example,
P1 cuts the heaviest support from 36 m to 21.

The expected plane keeps its dip. In each fault block, it passes as near as it may to the last find
in that block, or else to its last find of all, carried across by the slips. Where it's expected
always counts as possible.

**A rock narrows nothing, and nor does a hole that finds nothing.** A rock is only checked. Slips,
widths and dips aren't narrowed either.

Finds that may be on either side of a fault can each agree, and still together leave their plane
nowhere in some other place. That isn't a conflict, and gets no warning. **In that place, only the
description limits the plane.**

Finds are taken fault by fault, youngest first, and then base by base, each boundary's in the log's
order. A find *conflicts* if its plane, with the finds so far, can't come within its uncertainty of
the place. A find of a base also conflicts if one earlier layer, with its own finds taken, is sure
to hide that base everywhere within that uncertainty. Just reaching out of the layer is enough to
agree. A find that conflicts is left out. Rocks are taken last, and one conflicts unless it's
possible within a millimeter of its place. **With any conflict, every command but `log` exits with
1,** writes nothing and names each conflicting entry. `log` takes `--csv` too, and lists every
entry:

    Entry      Met         Off by (m)  Result
    Face 1020  Limestone               agrees
    P1         Joch fault         3.8  agrees

"Off by" is a find's distance from its plane, as that was expected just before the find was taken,
measured square to the plane.

A find with `"confirmed": false` is a report that no geologist has checked yet. Left out,
`confirmed` is true. Any value but true or false is refused, even null, and so is a `rock` entry
that has a `boundary`, an `uncertainty` or `confirmed`.

    { "name": "Night 1", "boundary": "Joch fault", "uncertainty": 1, "chainage": 1180,
      "hole": { "depth": 30, "azimuth": 172, "rise": 0 }, "confirmed": false }

**An unconfirmed find is checked, but narrows nothing.** It needs all its fields and a name of its
own. It's checked as a confirmed one would be, against its plane with every confirmed find taken,
whether earlier or later in the log, but not against other unconfirmed finds. If it fails, it
conflicts, and stops every forecast like any other conflict. Otherwise its Result is "unconfirmed":
it moves no plane and gets no warning, and the tables, the drawings, the warnings and the other
entries' lines are just as they'd be without it. Its "Off by" is measured in its own fault block,
square to its plane as that's finally expected. Once it's confirmed, set the field to true or remove
it, and the find counts like any other.

With 5,000 entries, the sheets of a 57 km tunnel whose faults cross it nearly square take 2 to 4
seconds, or about 13 with 20 flat bases that follow it. Where many faults are in doubt, a long log
makes the sheets up to a few times slower. With 30 faults of any strike in 10 km, give or take 10
degrees, they take 3 seconds with no log, and 10 with 2,000 finds of one flat base.

## Known limits

[REVIEWS.md](REVIEWS.md) has an input for each of these but the first two.

- Numbers are refused only outside ranges that no site comes near: a route of up to 1,000 km, grades
  of up to 100%, a profile of 0.1 to 1,000 m and coordinates within 100,000 km. A curve's radius has
  to be at least 1 m, and more than half the bore's width.
- Rock that only just reaches into a curve's outer wall can be missed. In a bore 10 m across, that's
  up to about 0.4 mm deep at a radius of 300 m, 4 mm at 40 m and 2 cm at 10 m. At a grade of 12% and
  a radius of 40 m, allow 5 mm at the wall and 1 cm at a flat floor.
- Far along a base that lies in the section's own surface, the section may change to the rock on its
  other side. The table is right.
- An expected plane can step at a fault whose `slip` has a distance of 0. Leave `slip` out instead.
- `boundaries` may name one wall for a boundary that comes in across the whole face, if a fault with
  no slip runs along the bore. The distances are right.
- In CSV, a name such as `Jan 8` gets no apostrophe, so a spreadsheet may take it for a date.
- A confirmed find right on an expected fault is refused, even if it's true and the fault is
  uncertain. Finding a fault at a base's own point is refused too, in the layer's name.
- Where a tilt is uncertain, a later find far off can put the expected plane where an earlier one at
  the face rules it out. What the finds allow is still possible.
- With points that may be on either side of a fault, the log's order can decide whether it
  conflicts.
- Warnings aren't grouped or kept to a shift's stretch, so a long log can bring thousands.

## What's proved and what's tested

Proved, for every table and face that the program works out:
- The table covers every meter once, from the route's start to its end. A new row starts only where
  something changes.
- A row names just the rocks that were worked out for each of its meters, as expected or possible.
  Each is named once, in the site's order.
- A row's support class is the most demanding of its rocks' classes.
- A face has the same rocks and class as the table's row at that distance.
- A shift's table covers each meter of its stretch once, with the whole table's rocks and class.
- The section's panels cover its stretch with no gap or overlap. A bar under the section covers just
  the meters of the rows that it's drawn for.

Proved, for every run:
- Each rock gets the class that it names, and two classes with the same demand are refused. Reading
  each class's demand is only tested.
- At most one file is saved, and only after the description was accepted and the operating system
  has said that the output is a different file.
- Every entry of the log is read, and every entry that's checked gets a result. If any result is
  "conflicts", no command but `log` writes a document. Deciding which entries conflict, and passing
  the log between these steps, is only tested.
- An entry is unconfirmed just when it says `"confirmed": false`. It's then left out of the finds
  that narrow the forecast, and its result is "conflicts" just when it fails its check. The check
  itself is only tested. So is that every meter keeps its rocks and its support, and that each find
  is used with its own place and uncertainty.

No proof covers the geometry: where the route runs and ends, or which rocks and boundaries are in a
meter. None covers turning rows and faces into text and pictures. Nor do they say that a good
description is accepted, or that a run never crashes.

Only tested:
- The geometry. The route, the rocks and the boundaries are compared with cases worked out
  by hand, and with a separate model of random sites. Those have a circle or an arch, up to four
  straights, arcs and spirals, changes of grade, overturned layers, planes fixed by a point or a
  chainage, and up to nine faults.
  - Nothing is missed: no random mountain within the uncertainties has a rock or a boundary where
    the tables don't list it, with each point anywhere within its plane's uncertainty, on whichever
    side of a fault that is. A tilted fault there may keep its rake, or take its slip along.
  - Nothing is added: with up to six faults, a rock or a boundary is listed only where the
    uncertainties add up to it, as NOTES.md describes. The test adds them up by that same rule.
  - A lone base reaches as far as its worst case, with every error at its limit. So does the doubt
    about a point's side of a lone fault, to the millimeter. Across a lone tilted fault, a plane is
    allowed wherever a search of the tilts takes it, and at most twice the tilt's arc farther.
- What the log does, in cases worked out by hand and on the same random sites.
  - A log that's true of a random mountain never conflicts, and that mountain has no rock or
    boundary where the narrowed tables don't list it.
  - With up to six faults, a slow model of the rules above gives the same results and the same "Off
    by". At sampled places, it expects and allows the same rocks, and allows each listed boundary.
  - A find is hidden just as far as a lone earlier layer's worst case, to the millimeter.
  - The pictures are compared with a find in just one case.
  - With and without unconfirmed finds, the sheets are the same to the byte up to the log's listing,
    and the other entries have the same lines there. That's also tried on a 57 km tunnel, up to the
    listing. The slow model gives an unconfirmed find the same result and "Off by", and it
    conflicts just when it would if it were confirmed and logged last.
- How closely the bore is followed. Each meter of a curve is taken as straight, and a round wall as
  a polygon just outside it. With radii from 40 m, grades up to 12% and a bore up to 10 m across,
  the model finds that right to 5 mm at the wall and 1 cm at a flat floor. On a tighter curve, more
  can be missed at the outer wall: about 2 cm at a radius of 10 m.
- The rest of reading a description, and the exit codes. Each field of the example is left out in
  turn, and only those marked ? above may be.
- The text and the pictures, including which rows each bar is drawn for. The tables, the faces' keys
  and the bars are read back from the sheets of random sites and stretches. Names of up to 200
  letters fit on the drawings. The spec's three rules are checked again on the sheets of a 57 km
  tunnel.
- That the drawings show each rock where the forecast has it. On random sites with up to six faults,
  spots of the finished pictures are compared with the model, to within about a pixel. A hatching is
  told from the others by its color.
  - A face and the section have the hatching of the rock that's expected at each spot.
  - A small face is colored where its rock is expected and dashed where it may be met, and nowhere
    that the uncertainties don't add up to.
  - No two numbers on a face overlap, with up to 120 thin beds. Each is wholly on its rock, or has a
    line to it that passes no other number.
  - The section has a line just where a boundary crosses it. That's tried with up to four faults.
- That the sheets take seconds, on sites with 20 or 30 faults of which many are in doubt at once,
  and on 57 km tunnels with 5,000 entries. Among many faults in doubt, a log takes at most about
  four times as long as none, and the 10 km site above at most 30 seconds on four cores.
- That a failed save leaves the old output whole, and that the description is recognized under
  another name or through a link.

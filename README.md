# facecast

facecast tells a tunnel's crew what rock lies ahead, and how much support it needs. A site's
geologist describes the route, the layers and the faults in one JSON file, and says how uncertain
each layer and fault is. From that file, facecast writes the sheets for a shift. They have a
lengthwise section, drawings of the digging face, and a table of rocks and support classes by
distance.

## Running it

Run these from the project's top folder. The first builds the program as tmp/main. The second writes
the sheets for an invented tunnel, and prints nothing. Open tmp/sheets.html in a browser to read or
print them.

    stet build
    tmp/main sheets examples/hochjoch.json --out tmp/sheets.html

The sheets are built around the distance table, which this command prints by itself:

    $ tmp/main table examples/hochjoch.json
    From (m)  To (m)  Length (m)  Support  Expected                             Also possible
        1000    1043          43  SK2      Limestone
        1043    1049           6  SK3      Limestone                            Marl
        1049    1068          19  SK3      Limestone; Marl
        1068    1074           6  SK3      Marl                                 Limestone
        1074    1121          47  SK3      Marl
        1121    1130           9  SK3      Marl                                 Dolomite
        1130    1148          18  SK3      Marl; Dolomite
        1148    1157           9  SK3      Dolomite                             Marl
        1157    1187          30  SK2      Dolomite
        1187    1193           6  SK5      Dolomite                             Kakirite
        1193    1197           4  SK5      Dolomite                             Limestone; Marl; Kakirite
        1197    1203           6  SK5      Dolomite; Kakirite                   Limestone; Marl
        1203    1204           1  SK5      Limestone; Dolomite; Kakirite        Marl
        1204    1209           5  SK5      Limestone; Marl; Dolomite; Kakirite
        1209    1213           4  SK5      Limestone; Marl; Kakirite            Dolomite
        1213    1214           1  SK5      Marl; Kakirite                       Limestone; Dolomite
        1214    1218           4  SK5      Marl                                 Limestone; Dolomite; Kakirite
        1218    1223           5  SK5      Marl                                 Limestone; Kakirite
        1223    1228           5  SK3      Marl                                 Limestone
        1228    1274          46  SK3      Marl
        1274    1295          21  SK3      Marl                                 Dolomite
        1295    1328          33  SK3      Marl; Dolomite
        1328    1355          27  SK3      Dolomite                             Marl
        1355    1366          11  SK2      Dolomite
        1366    1375           9  SK4      Dolomite                             Rauhwacke
        1375    1392          17  SK4      Dolomite; Rauhwacke
        1392    1401           9  SK4      Rauhwacke                            Dolomite
        1401    1402           1  SK4      Rauhwacke                            Dolomite; Gneiss
        1402    1412          10  SK4      Rauhwacke                            Gneiss
        1412    1432          20  SK4      Rauhwacke; Gneiss
        1432    1445          13  SK4      Gneiss                               Rauhwacke
        1445    1500          55  SK1      Gneiss

A rock is *expected* if it's anywhere in the bore when every estimate is right, and *possible* if
uncertainty could bring it there. The support class is the most demanding of both kinds. So from
1043, the crew should be ready for marl, though it's only expected from 1049.

The sheets have a face in the middle of each row of the table, and `--every` adds one at a regular
step. `--from` and `--to` choose what's drawn, and the whole tunnel's table still follows at the
end, with the log after it if that has entries. This writes the sheets for one shift:

    tmp/main sheets examples/hochjoch.json --from 1180 --to 1230 --every 5 --out tmp/shift.html

The other commands each write one part. Without `--out`, every command writes to standard output.
`table`, `boundaries` and `log` take `--csv`, for a spreadsheet.

    tmp/main boundaries examples/hochjoch.json --csv
    tmp/main section examples/hochjoch.json --from 1100 --to 1300 --out tmp/section.svg
    tmp/main face examples/hochjoch.json 1207 --out tmp/face.svg
    tmp/main log examples/hochjoch.json

`boundaries` says where each fault, and each layer's base, enters and leaves the bore. `log` says
whether what the crew has met agrees with the description. The face at 1207 stands for the meter
from 1207 to 1208. Each rock on it has its number from the key. Where that doesn't fit on the rock,
it stands left of the face, with a line to a dot in the rock.

The exit code is 1 for a mistake in the description, which has to be UTF-8, or for a conflict with
its log. It's 2 for a mistake on the command line, and 3 if a file can't be read or written.
Warnings go to standard error and onto the sheets.

## Describing a site

Start from [examples/hochjoch.json](examples/hochjoch.json), an invented tunnel. Lengths are in
meters, and directions in degrees clockwise from north. Chainage is level distance along the route.
A field marked ? may be left out.

| Field | Holds |
|-|-|
| `name` | The title of the sheets. |
| `profile` | `shape` "circle" with `diameter`, or "arch" with `width` and `height`. It stands plumb, with the route through the middle of its width and height. |
| `route.start` | `east`, `north`, `elevation`, `azimuth` and a whole `chainage`? |
| `route.legs` | Each has a `kind`, a `length` and a `grade`? in percent. A "straight" needs no more. An "arc" has a `turn` ("left" or "right") and a `radius`. A "spiral" has a `turn`, a `start_radius`? and an `end_radius`?, and is straight at an end that has none. |
| `support_classes` | `name`, `demand` (a whole number, higher for more demanding) and `measures`? |
| `rocks` | `name`, `support_class`, `color`? as "#rrggbb", and `hatching`?: bricks, slanted_bricks, dashes, dots, waves, triangles, crosses, rising, falling, upright or lattice. |
| `layers` | From the top down: `rock`, `name`?, and the plane of its `base`. The last has no base. With `overturned`? true, a layer lies under its base. Where planes cross, the earlier layer wins. |
| `faults`? | Youngest first: `name`, `plane`, `slip`? and `zone`? A fault displaces every layer, and the faults after it. |
| a `slip` | The `distance` that the hanging wall has moved, its `uncertainty`, and its `rake`: -90 for normal, 90 for reverse, 0 for left-lateral and 180 for right-lateral. |
| a `zone` | The crushed `rock` around the plane, its whole `width`, and that width's `uncertainty`. |
| `log`? | What was met: a unique `name`, a place, and either a `rock`, or a `boundary` with its `uncertainty` and `confirmed`? |
| a place | A `chainage`, meters `right`? of the axis and `up`? from it, looking ahead, and a `hole`? It may be outside the bore. |
| a `hole` | The place is `depth` meters farther, straight toward `azimuth`, at `rise` degrees above level (-90 to 90). |

A plane has a `dip` and a `dip_direction`. The upper side of an upright one faces its dip direction.
Say where it is **today**, in any fault block: by the `chainage` where it crosses the axis, or by a
`point` with `east`, `north` and `elevation`. Its `uncertainty` is how far it may lie to either side,
measured square to the plane however that's tilted, and its `angle_uncertainty`? is how far it may
tilt about that point.

A tilted fault's slip may be tilted along with it, or may keep its `rake`, measured from the tilted
strike. Both are allowed for. On a gentle dip, that matters a lot: at a dip of 15, a tilt of 5
degrees can turn the strike by 20. A fault that may be tilted flat may dip in any direction, and one
that may lean past upright keeps its hanging wall.

To decide which side of a fault that point is on, it's taken to be anywhere within the plane's own
`uncertainty`, in any direction. That adds to the fault's uncertainties. If the point may then be on
either side of a fault that displaces the plane, both sides are allowed for, with a warning, and on
each the plane keeps its whole uncertainty. Only just reaching the fault isn't crossing it. What's
expected goes by the best estimates. The boundary, or an older fault's zone, is possible at each
place where it could lie, and not between them. Before you rely on this, read about a plane's point
under [Known limits and timings](#known-limits-and-timings).

## Logging what was met

As the tunnel advances, add what the crew and the probe holes meet to the description's `log`. The
example has no log yet, and this one would fit it:

    "log": [
      { "name": "Face 1020", "rock": "Limestone", "chainage": 1020, "up": -3 },
      { "name": "P1", "boundary": "Joch fault", "uncertainty": 0.5, "chainage": 1160,
        "right": 2, "up": 1, "hole": { "depth": 48, "azimuth": 172, "rise": 3 } }
    ]

An entry with a `boundary` is a *find*: that boundary passes within `uncertainty` of the place. For
a fault, that's the middle of its zone. Name it as `boundaries` does. If two layers share a rock,
give each a `name`, so that their bases can be told apart.

A find describes its plane once more, with the same dip, dip direction and `angle_uncertainty`, and
all that's said above about a point near a fault holds for it. The plane may then lie only where its
description and all its finds allow. Across a fault, each of them is less certain. Added to the
example, P1 cuts the heaviest support from 36 m to 21.

The expected plane keeps its dip. In each fault block, it passes as near as it may to the last find
in that block, or else to its last find of all, carried across by the slips. Where it's expected
always counts as possible.

**A rock narrows nothing, and nor does a hole that finds nothing.** A rock is only checked. Slips,
widths and dips aren't narrowed either.

Finds are taken fault by fault, youngest first, and then base by base, each boundary's in the log's
order. A find *conflicts* if its plane, with the finds so far, can't come within its uncertainty of
the place. A find of a base also conflicts if one earlier layer, with its own finds taken, is sure
to hide that base everywhere within that uncertainty. Just reaching out of the layer is enough to
agree. A find that conflicts is left out. Rocks are taken last, and one conflicts unless it's
possible within a millimeter of its place. **With any conflict, every command but `log` exits with
1,** writes nothing and names each conflicting entry. `log` lists every entry. For the two above, it
prints this:

    Entry      Met         Off by (m)  Result
    Face 1020  Limestone               agrees
    P1         Joch fault         3.8  agrees

"Off by" is a find's distance from its plane, as that was expected just before the find was taken,
measured square to the plane.

A find with `"confirmed": false` is one that no geologist has checked yet. Left out, `confirmed` is
true. Any value but true or false is refused, even null, and so is a `rock` entry that has a
`boundary`, an `uncertainty` or `confirmed`.

    { "name": "Night 1", "boundary": "Joch fault", "uncertainty": 1, "chainage": 1180,
      "hole": { "depth": 30, "azimuth": 172, "rise": 0 }, "confirmed": false }

**An unconfirmed find is checked, but narrows nothing.** It needs all its fields and a name of its
own. It's checked as a confirmed one would be, against its plane with every confirmed find taken,
whether earlier or later in the log, but not against other unconfirmed finds. If it fails, it
conflicts, and stops every forecast like any other conflict. Otherwise its Result is "unconfirmed":
it moves no plane and gets no warning, and the tables, the drawings, the warnings and the other
entries' lines are just as they'd be without it. Its "Off by" is measured in its own fault block,
square to its plane as that's finally expected. Once it's confirmed, set the field to true or remove
it, and the find counts like any other.

## Known limits and timings

### What the forecast can miss
- **A plane's point is taken to be no farther off than the plane's `uncertainty`,** even where a
  flat-lying base's crossing could move much farther along the axis. If the plane may have been
  found beyond a fault that's farther away than that, raise either uncertainty until the two reach
  past each other. Nothing warns of this.
- Each meter of a curve is taken as straight, so rock that only just reaches into the outer wall can
  be missed. In a bore 10 m across, that's up to about 0.4 mm deep at a radius of 300 m, 4 mm at
  40 m and 2 cm at 10 m. With radii from 40 m, grades up to 12% and a bore up to 10 m across, allow
  5 mm at the wall and 1 cm at a flat floor.

### Sizes
- Numbers are refused only outside ranges that no site comes near: a route of up to 1,000 km, grades
  of up to 100%, a profile of 0.1 to 1,000 m and coordinates within 100,000 km. A curve's radius has
  to be at least 1 m, and more than half the bore's width.
- Six faults can be in doubt at once: six that one point, or one meter of the bore, may be on either
  side of. Once there are 64 combinations of sides, each further fault is taken to have any slip
  from none to all of it. That can name more rocks and longer stretches for a boundary, but never
  fewer or shorter.

### The log
- A confirmed find within a millimeter of where a fault that displaces it is expected is refused,
  even if it's true and the fault is uncertain. In the example, that stops every command for a find
  of "Base of Limestone" at 1205, while one at 1205.01 agrees. Finding a fault at the point that a
  base was described by is refused too, and that message names the layer and not the entry.
- Finds that may be on either side of a fault can each agree, and still together leave their plane
  nowhere in some other place. That isn't a conflict, and gets no warning. **In that place, only the
  description limits the plane.**
- If a plane's point or a find may be on either side of a fault, the same entries may agree in one
  order and conflict in another. So a crew can get sheets from a log that another order would show
  to be wrong.
- Where a tilt is uncertain, a later find far off can put the expected plane where an earlier one at
  the face rules it out. Say that a fault which may tilt by 10 degrees is found on the axis at 100,
  and then 60 m to the right at 110. It's then expected on the axis at 110. It's still possible at
  100, so the support there stays as heavy.
- A `slip` with a distance of 0 still divides the mountain, so with different finds on its two
  sides, an expected plane can step at the fault. Leave `slip` out instead.
- Warnings aren't grouped or kept to a shift's stretch, so a long log among faults in doubt can put
  thousands of them at the top of the sheets.

### Drawings and tables
- If an upright base runs just along the axis, the section shows the rock on its upper side. But
  kilometers from the base's point, rounding may change that to the rock on its other side. The
  table is right.
- If a fault with no slip runs along the bore, `boundaries` may say "right wall" or "left wall" for
  another boundary that comes in across the whole face, where it should say "mid-face". The
  distances are right.
- In CSV, a name gets a leading apostrophe so that a spreadsheet won't take it for a date. A name
  such as `Jan 8` gets none, so a spreadsheet may change it.

### Timings
Faults in doubt take time, and among many of them a long log makes the sheets up to a few times
slower. These are the times for the sheets on four cores.

| Site | Log | Seconds |
|-|-|-|
| 57 km, 150 layers and 60 faults that cross it nearly square | none | about 3 |
| The same, with faults of any strike, give or take 5 degrees | none | about 25 |
| 57 km, with faults that cross it nearly square | 5,000 entries | 2 to 4 |
| The same, with 20 flat bases that follow it | 5,000 entries | about 13 |
| 10 km, with 30 faults of any strike, give or take 10 degrees | none | 3 |
| The same | 2,000 finds of one flat base | 10 |

The tests allow that last site 30 seconds for a shift's sheets. Among many faults in doubt, they
allow a log about four times as long as none.

## What's proved and what's tested

A proof covers every input, while a test tries only some. In short, it's proved that each meter's
rocks are summed up rightly as rows and faces. Finding those rocks, and printing and drawing them,
is only tested. `stet prove` checks the proofs, and `stet test --scripts` runs the tests.

These are proved for every table and face that the program works out:
- The table covers every meter once, from the route's start to its end. A new row starts only where
  something changes.
- A row names just the rocks that were worked out for each of its meters, as expected or possible.
  Each is named once, in the site's order.
- A row's support class is the most demanding of its rocks' classes.
- A face has the same rocks and class as the table's row at that distance.
- A shift's table covers each meter of its stretch once, with the whole table's rocks and class.
- The section's panels cover its stretch with no gap or overlap. A bar under the section covers just
  the meters of the rows that it's drawn for.

These are proved for every run:
- Each rock gets the class that it names, and two classes with the same demand are refused. Reading
  each class's demand is only tested.
- At most one file is saved, and only after the description was accepted and the operating system
  has said that the output is a different file.
- Every entry of the log is read, and every entry that's checked gets a result. If any result is
  "conflicts", no command but `log` writes a document. Deciding which entries conflict, and passing
  the log between these steps, is only tested.
- An entry is unconfirmed just when it says `"confirmed": false`. It's then left out of the finds
  that narrow the forecast, and its result is "conflicts" just when it fails its check. The check
  itself is only tested. So is that every meter keeps its rocks and its support, and that each find
  is used with its own place and uncertainty.

No proof covers the geometry: where the route runs and ends, or which rocks and boundaries are in a
meter. None covers turning rows and faces into text and pictures. Nor do they say that a good
description is accepted, or that a run never crashes.

These are only tested:
- The geometry of the route, the rocks and the boundaries is compared with cases worked out
  by hand, and with a separate model of random sites. Those have a circle or an arch, up to four
  straights, arcs and spirals, changes of grade, overturned layers, planes fixed by a point or a
  chainage, and up to nine faults.
  - Nothing is missed: no random mountain within the uncertainties has a rock or a boundary where
    the tables don't list it, with each point anywhere within its plane's uncertainty, on whichever
    side of a fault that is. A tilted fault there may keep its rake, or take its slip along.
  - Nothing is added: with up to six faults, a rock or a boundary is listed only where the
    uncertainties add up to it, as NOTES.md describes. The test adds them up by that same rule.
  - A lone base reaches as far as its worst case, with every error at its limit. So does the doubt
    about a point's side of a lone fault, to the millimeter. Across a lone tilted fault, a plane is
    allowed wherever a search of the tilts takes it, and at most twice the tilt's arc farther.
- What the log does is tried in cases worked out by hand, and on the same random sites.
  - A log that's true of a random mountain never conflicts, and that mountain has no rock or
    boundary where the narrowed tables don't list it.
  - With up to six faults, a slow model of the rules above gives the same results and the same "Off
    by". At sampled places, it expects and allows the same rocks, and allows each listed boundary.
  - A find is hidden just as far as a lone earlier layer's worst case, to the millimeter.
  - The pictures are compared with a find in just one case.
  - With and without unconfirmed finds, the sheets are the same to the byte up to the log's listing,
    and the other entries have the same lines there. That's also tried on a 57 km tunnel, up to the
    listing. The slow model gives an unconfirmed find the same result and "Off by", and it
    conflicts just when it would if it were confirmed and logged last.
- The bore is followed closely, with each meter of a curve taken as straight, and a round wall as a
  polygon just outside it. The model finds that right to within the limits above, at radii from
  40 m.
- The rest of reading a description is tested, and so are the exit codes. Each field of the example
  is left out in turn, and only those marked ? above may be.
- The tables, the faces' keys and the bars are read back from the sheets of random sites and
  stretches, which also checks the rows that each bar is drawn for. Names of up to 200 letters fit
  on the drawings. The three rules of SPEC.md are checked again on the sheets of a 57 km tunnel.
- The drawings show each rock where the forecast has it. On random sites with up to six faults,
  spots of the finished pictures are compared with the model, to within about a pixel. A hatching is
  told from the others by its color.
  - A face and the section have the hatching of the rock that's expected at each spot.
  - A small face is colored where its rock is expected and dashed where it may be met, and nowhere
    that the uncertainties don't add up to.
  - No two numbers on a face overlap, with up to 120 thin beds. Each is wholly on its rock, or has a
    line to it that passes no other number.
  - The section has a line just where a boundary crosses it. That's tried with up to four faults.
- The sheets take seconds on sites with 20 or 30 faults of which many are in doubt at once, and on
  57 km tunnels with 5,000 entries.
- A failed save leaves the old output whole, and the description is recognized under another name or
  through a link.

## Finding your way in the code

[NOTES.md](NOTES.md) has the rules that a change has to keep. In src/, site.stet reads a description
into a route and a geology. evidence.stet says where one plane may lie, finds.stet checks the finds,
and carving.stet cuts a meter of the bore into its rocks. forecast.stet sums those up as the table,
section.stet and face_drawing.stet draw them, and sheets.stet puts it all on a page.

Among the .tests files, those that begin with `model` are slow models that share no geometry with
the program, those that begin with `read` read its output back, and samples.tests writes sites.
Every other one holds tests. The scripts in test/ run the built program on large sites and on links.

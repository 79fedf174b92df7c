# Reviews

## 2027-01-08, at ca05080

No run gave too little support or missed a rock, beyond the limits that README.md and NOTES.md give.
One bug is about time, and the other three are small.

### What was tried
- 15,551 random sites against a separate model, with up to ten faults, tilts of up to 30 degrees,
  curves, grades and true logs of up to 80 entries. No entry conflicted, no sampled rock or boundary
  was missed, and a face of each named the table's rocks. Unconfirmed finds changed no table, warning
  or other entry. Another 1,880 sites were refused for a point on a fault.
- The example's fields with wrong types and values, unknown and repeated keys, a file that's cut
  short or doubled, other encodings, odd names, ties, the route's ends, pipes and a full disk.
- Times for 10 and 57 km, with up to 5,000 entries. The drawings were read as text, and not seen.

### Bugs, worst first
**1. A true log makes one shift's sheets take over three minutes.** Run from the project's top, this
Python prints a 10 km site with 30 faults of any strike, tilts of 10 degrees and 2,000 finds of one
flat base:

    exec(open("test/long_log.py").read().split("def crossed_by_faults")[0])
    LENGTH, draw, mountain, log = 10_000, random.Random(1), Mountain(), []
    for n in range(30):
        mountain.add_fault(182 + 333 * n, 70 + n % 15, draw.uniform(0, 360), 10, 40 - 80 * (n % 2))
    for n in range(30):
        mountain.add_layer(177 + 333 * n, 60 + n % 20 if n else 0, 190, 10)
    while len(log) < 2000:
        if find := mountain.find(30, draw.uniform(0, LENGTH), draw):
            log.append({"name": f"E{len(log)}", **find})
    print(json.dumps(mountain.description(log)))

- Right: seconds. The log's ticket asks for that with 57 km and 5,000 entries, and the worst that
  README.md gives is 70.
- Seen, on four cores: `sheets --from 5000 --to 5050` took 198 s, or 787 s of processor time, and
  `table` took 96 s. Without the log, the same sheets took 3 s. Every find agrees. Two such sites of
  57 km, with 60 faults and 5,000 finds, were stopped after 100 s.

**2. The section changes rock along a base that lies in its own surface.** Take a level 20 km
straight at azimuth 37, from the example's east, north and elevation and chainage 0, and a 10 m
circle. Granite lies over Schist, with the base
`{ "chainage": 0, "dip": 90, "dip_direction": 127, "uncertainty": 0 }`.
- Right: Granite all the way. NOTES.md says that the section shows the rock on the upper side.
- Seen: `section --from 8500 --to 8750` has Granite up to 8657 and then Schist, as do later panels.
  With east and north at 0, it still has Granite at 10,000. The table is right.

**3. A slip of zero makes an expected plane step.** Take a level 200 m straight heading north, and a
10 m circle. Granite lies over Schist, with a flat base through the axis at 20, give or take 10. An
upright fault crosses square at 100, give or take 1, with
`"slip": { "distance": 0, "rake": -90, "uncertainty": 0 }`. The base is found at 50 with `up` -6, and
then at 150 with `up` -4, each give or take 2.
- Right: both rocks expected from 0 to 200, as they are with `slip` left out. NOTES.md says that an
  expected plane never steps at a fault with no slip.
- Seen: Schist is only possible from 0 to 100. The support is the same.

**4. A date with a month's name gets no apostrophe in CSV.** Name entries of the log `Jan 8`, `8-Jan`
and `8 January 2027`, and run `log --csv`.
- Right: each has a leading apostrophe, as NOTES.md says of a name that would be taken for a date.
- Seen: none has one, though `8.1.2027` and `2027-01-08` do.

### For the owner to decide
These follow the rules as they're written, but could hurt a user.
- **Should a find of a base that's hidden there get a warning, or conflict?** On a level straight,
  Granite has an upright base at 100, give or take 1. Beyond it, Schist lies over Gouge, with a flat
  base on the axis. A find of "Base of Schist" on the axis at 40 means that the crew has Gouge in the
  face. It "agrees", with no warning, and the table keeps Granite alone and light support from 0 to 99.
- **Should a true find on an uncertain fault stop every command?** In the example, "Base of Limestone"
  at 1205 is refused, by `log` too, though the fault is only known to 6 m. At 1205.01 it agrees, with
  both sides allowed for. Finding a fault at the chainage that a base was described by is refused
  too, and that message names the layer and not the entry.
- **Which block is an unconfirmed find in, if it's on a fault?** This is NOTES.md's open question.
  That same find, unconfirmed, is off by 69.8 at 1205 and by 0.5 at 1205.01, so a good report can
  look wild.
- **Should a far find outweigh one at the face?** An upright fault at 100, give or take 20 and 10
  degrees, has a 2 m zone. It's found on the axis at 100, and then 60 m to the right at 110, each
  give or take 0.1. The zone is then expected from 109 to 111, where the first find rules it out, and
  its rock "agrees" at 110. Support at 100 stays heavy.
- **Should warnings be grouped, or kept to the stretch?** In bug 1, the sheets for 50 m begin with
  15,904 of them.

Two limits that the owner has accepted are as described. Rock 3 mm into the outer wall is missed at
a radius of 40 m, and 5 mm is found. A base that dips 5 degrees, at 60 give or take 1, is never taken
to be beyond an exact fault at 64 with 40 m of slip. Described at 68, which is only 0.7 m off square
to the plane, it gets heavier support on all 136 m past the fault. Neither run warns.

## 2027-01-09, at 73d40c5

One bug gives too little support, and two are small. The code is as it was for the review above, so
its bugs and questions still stand.

### What was tried
- 1,000 random sites, each held against six exact descriptions within its uncertainties. With each
  fault's `rake` kept as described, 32 sites missed a rock or a boundary, which is bug 1. With the
  slip turned along with the plane instead, none did.
- 3,000 sites with made-up logs, where the review above had true ones. None crashed. Repeating the
  finds changed no table, and the table named every rock entry that agreed.
- About 1,000 sites with round numbers and ties, moved to the national grid and turned by 37 degrees.
  No expected rock changed. Turning moved what's possible by a meter or so on about 20 of them.
- Seven pictures, seen through a rough renderer, and a face's percentages against the circle's formula.
- Output through links, descriptors and a named pipe, eight runs saving to one file, odd command
  lines, and odd characters in the SVG.
- 1,000 km, 114,000 legs, 2,000 layers, ten faults along the bore, and a face at every meter of
  57 km. None took over 10 s.
- Not tried: real fonts and printing, for want of a browser.

### Bugs, worst first
Each input has a level straight that heads north from east, north and elevation 0, and a 10 m
circle. Granite needs light support, and Schist medium.

**1. A gently dipping fault that's tilted within its `angle_uncertainty` brings rock that the table
doesn't name.** The straight is 600 m long.

    "layers": [
      { "rock": "Granite",
        "base": { "point": { "east": 0, "north": 300, "elevation": -200 },
                  "dip": 90, "dip_direction": 180, "uncertainty": 1 } },
      { "rock": "Schist" }
    ],
    "faults": [
      { "name": "Thrust",
        "plane": { "point": { "east": 0, "north": 300, "elevation": -100 },
                   "dip": 15, "dip_direction": 90, "uncertainty": 1, "angle_uncertainty": 5 },
        "slip": { "distance": 200, "rake": 90, "uncertainty": 1 } }
    ]

- Right: Schist possible, with medium support, from 237 or earlier. A `dip_direction` of 71 tilts
  the thrust by only 4.9 degrees. Given that, with an `angle_uncertainty` of 0 and the same slip and
  rake, the program itself expects Schist from 237. So rules 4, 5 and 9 in NOTES.md cover that mountain.
- Seen: Granite alone and light support up to 281, with no warning, so **44 m get too little
  support.** The base is listed from 281 to 319. A true find of it at 237, give or take 0.5,
  "conflicts", as does Schist at 250, and that stops every forecast.
- With the thrust's dip at 10, 20, 30 and 40, the base can come about 77, 28, 11 and 2 m before its
  "Earliest". At 45 and 60 it didn't. Neither README.md nor NOTES.md gives such a limit, or says that
  a tilt changes the rake.

**2. A boundary that comes in across the whole face is said to enter at one wall.** The straight is
200 m long. Granite lies over Schist, with the base
`{ "chainage": 100, "dip": 90, "dip_direction": 180, "uncertainty": 1 }`. A fault with no slip and no
zone has its point at east 3, north 0 and elevation 0, `dip` 90, `dip_direction` 90 and `uncertainty` 0.
- Right: the base enters and leaves at "mid-face", as it does without the fault, which moves nothing.
- Seen: `boundaries` has "right wall" for both. With the same fault given as `dip_direction` 270, it
  has "mid-face". On 47 of the sites with round numbers, just moving to the national grid changed
  these words too. The distances stayed the same.

**3. On a face, one rock's number hides another's.** The straight is 200 m long. Granite, Schist,
Gouge and Granite lie flat, with exact bases at elevations 0.1, 0 and -0.1. Run `face` at 50.
- Right: the numbers 1, 2 and 3 can all be read, since they tie the drawing to its key.
- Seen: the white box of 3 covers the 2, so both thin beds read as rock 3. The key names all three.

### For the owner to decide
- **Does a normal fault stay normal if it may lean past upright?** On a 200 m straight, Granite lies
  over Schist, with a flat base through east 0, north 20 and elevation -20, give or take 1. A fault at
  100, give or take 1 m and 5 degrees, dips 88 toward 0, and has 40 m of slip at a rake of -90. The
  table has Granite alone and light support throughout. Dipping 88 toward 180 is only 4 degrees off,
  and with that rake Schist is expected on all of the last 100 m. Today the same side is always taken
  to have dropped, and nothing warns of that.
- **Should the log's order decide whether it conflicts?** Of the 3,000 made-up logs, 53 agreed in one
  order and conflicted when reversed, and two finds were enough for that in 30. Each had a point that
  may be on either side of a fault. It's close to the accepted limit on finds that leave their plane
  nowhere, but a crew gets sheets from a log that the other order shows to be wrong.

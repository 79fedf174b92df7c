// These tests run the real main on a simulated machine.
import server/scenarios {
  CommandResult, check_all_or_nothing, check_concurrent, read_file, run_command, write_file,
}
import ./samples { layer, normal_slip, plane_at, upright_fault }

fn with_tool(scene: fn()) {
  scenarios.run(
    main,
    autostart: false,
    files: [("site.json", samples.faulted_json()), ("old", "yesterday's sheet")],
    scene,
  )
}

fn refusal(exit_code: u8, message: Str) -> CommandResult {
  CommandResult { exit_code, stderr: "facecast: {message}\n" }
}

test "the table is printed" with scenarios {
  with_tool(() => {
    printed = """
      From (m)  To (m)  Length (m)  Support  Expected         Also possible
             0      52          52  light    Granite
            52      55           3  medium   Granite          Schist
            55      65          10  medium   Granite; Schist
            65      68           3  medium   Schist           Granite
            68     143          75  medium   Schist
           143     148           5  heavy    Schist           Gouge
           148     152           4  heavy    Gouge            Schist
           152     157           5  heavy    Schist           Gouge
           157     200          43  medium   Schist
      """
    expect run_command("table site.json") == CommandResult { stdout: "{printed}\n" }
  })
}

const readme: Str = embed "../README.md"

test "the example in README.md prints what it shows" with scenarios {
  with_tool(() => {
    after = readme.cut_text("$ tmp/main table examples/hochjoch.json\n").1 else panic("it's there")
    shown = after.cut_text("\n\n").0.lines().map(line => "{line.trim_prefix("    ")}\n").join("")
    write_file("site.json", samples.hochjoch_json)
    expect run_command("table site.json") == CommandResult { stdout: shown }
  })
}

test "the table is saved as CSV" with scenarios {
  with_tool(() => {
    write_file(
      "site.json",
      samples.straight_json(`{ "rock": "Granite" }`).replace("Granite", "Granite, fresh"),
    )
    expect run_command("table site.json --csv --out t.csv") == CommandResult {}
    expect read_file("t.csv")
      == "\u{feff}From (m),To (m),Length (m),Support,Expected,Also possible\r\n"
        + "0,200,200,light,\"Granite, fresh\",\r\n"
  })
}

test "a row of the CSV that lists several rocks is quoted whole" with scenarios {
  with_tool(() => {
    base = plane_at(60.0, 45.0, 2.0, dip_direction: 0.0)
    layers = layer("Schist", base, `, "overturned": true`) + `, { "rock": "Granite" }`
    write_file("site.json", samples.straight_json(layers))
    rows = [
      "From (m),To (m),Length (m),Support,Expected,Also possible",
      "0,52,52,medium,Schist,",
      "52,55,3,medium,Schist,Granite",
      `"55","65","10","medium","Granite; Schist",""`,
      "65,68,3,medium,Granite,Schist",
      "68,200,132,light,Granite,",
    ]
    expect run_command("table site.json --csv")
      == CommandResult { stdout: "\u{feff}{rows.join("\r\n")}\r\n" }
  })
}

test "the boundaries are printed" with scenarios {
  with_tool(() => {
    printed = """
      Boundary         Earliest (m)  Enters (m)  Enters at  Leaves (m)  Leaves at  Latest (m)
      Base of Granite            52        55.0  floor            65.0  crown              68
      F1                        143       148.0  mid-face        152.0  mid-face          157
      """
    expect run_command("boundaries site.json") == CommandResult { stdout: "{printed}\n" }
  })
}

test "a face is drawn at any meter of the tunnel, and nowhere else" with scenarios {
  with_tool(() => {
    for chainage in [0, 199] {
      expect run_command("face site.json {chainage}").stdout.contains(">Face at {chainage} m<")
    }

    for chainage in [-1, 200] {
      expect run_command("face site.json {chainage}")
        == refusal(2, "CHAINAGE must be from 0 to 199")
    }
  })
}

test "a section is drawn of the tunnel or of a stretch in it" with scenarios {
  with_tool(() => {
    expect run_command("section site.json").stdout.contains(">Section from 0 to 200 m<")
    expect run_command("section site.json --from 199").stdout.contains("from 199 to 200 m<")
    expect run_command("section site.json --from 200") == refusal(2, "--from must be from 0 to 199")
    expect run_command("section site.json --from 9 --to 9")
      == refusal(2, "--to must be from 10 to 200")
  })
}

test "the sheets are saved as one page" with scenarios {
  with_tool(() => {
    expect run_command("sheets site.json --to 20 --every 7 -o shift.html") == CommandResult {}
    expect read_file("shift.html") is some(page) and page.count(">Face at ") == 4
    expect run_command("sheets site.json --every 0").exit_code == 2
  })
}

test "a warning is printed, and is on the sheets too" with scenarios {
  with_tool(() => {
    write_file("near.json", samples.hochjoch_json.replace(`"uncertainty": 6`, `"uncertainty": 50`))
    warning = "Base of Marl: its point may be on either side of Joch fault, "
      + "and both sides are allowed for"
    ran = run_command("sheets near.json --to 1001")
    expect ran.exit_code == 0 and ran.stderr == "facecast: warning: {warning}\n"
    expect ran.stdout.contains(warning)
  })
}

test "layers that are out of order get a warning, and the earlier one wins" with scenarios {
  with_tool(() => {
    layers = [layer("Granite", plane_at(120.0, 90.0)), layer("Gouge", plane_at(80.0, 90.0))]
    write_file("site.json", samples.straight_json(layers.join(", ") + `, { "rock": "Schist" }`))
    printed = """
      From (m)  To (m)  Length (m)  Support  Expected  Also possible
             0     120         120  light    Granite
           120     200          80  medium   Schist
      """
    warning = "Base of Gouge: its point is inside Granite, which is listed earlier and hides it"
    expect run_command("table site.json")
      == CommandResult { stdout: "{printed}\n", stderr: "facecast: warning: {warning}\n" }
  })
}

test "a base whose point is on a fault is a mistake in the description" with scenarios {
  with_tool(() => {
    fault = upright_fault("F", 63.0, 6.0, normal_slip(40.0))
    write_file("site.json", samples.granite_over_schist_json(plane_at(63.0, 45.0, 2.0), [fault]))
    expect run_command("table site.json")
      == refusal(1, `Granite: its point is on the fault "F", so give one in either wall`)
  })
}

test "a run that fails says why, and changes no file" with scenarios {
  with_tool(() => {
    write_file("bad.json", samples.straight_json(`{ "rock": "Basalt" }`))
    expect run_command("table bad.json -o old") == refusal(1, `layers[0]: "Basalt" isn't in rocks`)
    expect run_command("table site.json -o ./site.json")
      == refusal(2, "--out would overwrite the site's description")
    expect run_command("table x.json -o old") == refusal(3, `"x.json": no such file or folder`)
    expect read_file("old") == "yesterday's sheet"
      and read_file("site.json") == samples.faulted_json()
  })
}

test "a description in Latin-1 is a mistake in the description" with scenarios {
  with_tool(() => {
    (before, some(after)) = samples.faulted_json().cut_text("Test drive") else panic("it's named")
    write_file("latin.json", concat([before, "Gr", [0xfc], "ntal", after]))
    expect run_command("table latin.json") == refusal(1, `"latin.json": it isn't UTF-8 text`)
  })
}

fn is_site(text: Str) -> Bool {
  _ = Site.read(text) catch _ { return false }
  true
}

test "whatever bytes a file holds, a refusal of them exits with 1" (junk: List<u8>, at: u16)
    with scenarios {
  with_tool(() => {
    sound = samples.faulted_json()
    cut = Int(at) % (sound.size + 1)
    bytes = concat([sound.bytes[..cut], junk, sound.bytes[cut..]])
    write_file("odd.json", bytes)
    ran = run_command("table odd.json -o old")
    is_accepted = bytes.utf8() is some(text) and is_site(text)
    expect ran.exit_code == if is_accepted { 0 } else { 1 }
    expect is_accepted or read_file("old") == "yesterday's sheet"
  })
}

test "whatever fails, the output is the old one or the new one" with scenarios {
  with_tool(() => check_all_or_nothing("table site.json -o old"))
}

test "two runs that write one file don't mix" with scenarios {
  with_tool(() => check_concurrent("table site.json -o old", "table site.json --csv -o old"))
}

fn write_logged(entries: [Text]) {
  write_file("site.json", samples.with_log(samples.faulted_json(), entries))
}

test "the log is listed, even with conflicts" with scenarios {
  with_tool(() => {
    expect run_command("log site.json")
      == CommandResult { stdout: "Entry  Met  Off by (m)  Result\n" }
    write_logged([samples.rock_entry("B", "granite", 20.0), samples.rock_entry("A", "Gouge", 30.0)])
    printed = """
      Entry  Met      Off by (m)  Result
      B      Granite              agrees
      A      Gouge                conflicts
      """
    expect run_command("log site.json") == CommandResult { stdout: "{printed}\n" }
    expect run_command("log site.json --csv --out log.csv") == CommandResult {}
    expect read_file("log.csv")
      == "\u{feff}Entry,Met,Off by (m),Result\r\nB,Granite,,agrees\r\nA,Gouge,,conflicts\r\n"
    expect run_command("log site.json -o site.json").exit_code == 2
  })
}

fn check_all_refused(names: [Text]) {
  stderr = names.map(name => "facecast: {name}: conflicts with the forecast\n").join("")
    + "facecast: nothing is forecast while the log has conflicts, which `facecast log` lists\n"
  for command in [
    "sheets site.json",
    "table site.json",
    "boundaries site.json --csv",
    "face site.json 100",
    "section site.json --from 100",
  ] {
    for out in ["", " -o old", " -o new"] {
      expect run_command("{command}{out}") == CommandResult { exit_code: 1, stderr }
    }
  }

  expect read_file("old") == "yesterday's sheet" and read_file("new") is none
}

test "with any conflict, each forecast is refused, and each conflict is named" with scenarios {
  with_tool(() => {
    write_logged([
      samples.rock_entry("Face 10", "Schist", 10.0),
      samples.rock_entry("Face 20", "Granite", 20.0),
      samples.rock_entry("Face 30", "Gouge", 30.0),
    ])
    check_all_refused(["Face 10", "Face 30"])
  })
}

test "an unconfirmed find that conflicts stops each forecast too" with scenarios {
  with_tool(() => {
    more = samples.hole(20.0) + samples.unconfirmed
    write_logged([samples.find("Night 1", "Base of Granite", 10.0, 1.0, more)])
    check_all_refused(["Night 1"])
    expect run_command("log site.json").stdout.ends_with(" 21.2  conflicts\n")
  })
}

test "a find of a hidden base stops each forecast, and is named with the others" with scenarios {
  with_tool(() => {
    layers = [
      layer("Granite", plane_at(100.0, 90.0, 10.0)),
      layer("Schist", plane_at(150.0, 0.0, 1.0, dip_direction: 0.0)),
      `{ "rock": "Gouge" }`,
    ]
    write_file("site.json", samples.with_log(samples.straight_json(layers.join(", ")), [
      samples.find("Face 40", "Base of Schist", 40.0, 0.5),
      samples.find(
        "Night 1",
        "Base of Granite",
        50.0,
        1.0,
        samples.hole(20.0) + samples.unconfirmed,
      ),
    ]))
    check_all_refused(["Face 40", "Night 1"])
  })
}

test "a rock that agrees narrows nothing" with scenarios {
  with_tool(() => {
    before = run_command("table site.json")
    write_logged([
      samples.rock_entry("A", "Granite", 62.0),
      samples.rock_entry("B", "Gouge", 144.0),
    ])
    expect run_command("table site.json") == before
  })
}

test "an unconfirmed find that doesn't conflict changes only the log's listing" with scenarios {
  with_tool(() => {
    commands = [
      "table site.json",
      "boundaries site.json",
      "face site.json 146",
      "section site.json",
    ]
    (before, sheets_before) =
      (commands.map(command => run_command(command)), run_command("sheets site.json"))
    write_logged([
      samples.find("Night 1", "F1", 153.0, 0.5, samples.unconfirmed),
      samples.find("Night 2", "F1", 144.5, 0.5, samples.unconfirmed),
    ])
    expect commands.map(command => run_command(command)) == before
    printed = """
      Entry    Met  Off by (m)  Result
      Night 1  F1          3.0  unconfirmed
      Night 2  F1          5.5  unconfirmed
      """
    expect run_command("log site.json") == CommandResult { stdout: "{printed}\n" }

    page = run_command("sheets site.json").stdout
    (forecast_part, some(log_part)) = page.cut_text("<h2>Log</h2>") else panic("the log is listed")
    expect sheets_before.stdout == "{forecast_part}\n</body>\n</html>\n"
    expect log_part.count(">unconfirmed<") == 2
  })
}

test "a wrong use of `confirmed` exits with 1" with scenarios {
  with_tool(() => {
    write_logged([samples.rock_entry("Face 80", "Granite", 80.0, samples.unconfirmed)])
    expect run_command("table site.json")
      == refusal(1, `log[0] (Face 80): has a rock, so it can't have "confirmed"`)
    write_logged([samples.find("Night 1", "F1", 150.0, 1.0, `, "confirmed": "no"`)])
    expect run_command("table site.json")
      == refusal(1, `log[0] (Night 1): "confirmed" must be true or false`)
  })
}

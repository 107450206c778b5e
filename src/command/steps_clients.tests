// `skyline steps --clients`
import server/scenarios { CommandResult, run_command, write_file }
import ../drawing
import ../main { printed, refused, with_tool }
import ../samples { Parts }
import ./models/athletes { Squad }

test "each client gets a copy with their own targets" with scenarios {
  expected = printed(`
    Hill, 4:30, for Ana (100% is 250 W)
      2:00 at 125 W
      0:30 at 225 W
      0:30 ramp from 225 W to 125 W
      1:00 rest
      0:30 at 125 W

    Hill, 4:30, for Ben (100% is 4:30 /km)
      2:00 at 9:00 /km
      0:30 at 5:00 /km
      0:30 ramp from 5:00 /km to 9:00 /km
      1:00 rest
      0:30 at 9:00 /km
    `)
  with_tool(() => {
    expect run_command("steps hill -c -", input: "Ana: 250 W\nBen: 4:30 /km") == expected
  })
}

test "a flat list has each client's own targets too" with scenarios {
  with_tool(() => {
    lines = run_command("steps hill -c clients --flat").stdout.lines().map(line => "{line}")
    expect lines.filter(line => line.starts_with("  2:00"))
      == ["  2:00  0:30 at 225 W", "  2:00  0:30 at 5:00 /km", "  2:00  0:30 at 151 bpm"]
  })
}

test "one client can be picked" with scenarios {
  with_tool(() => {
    written = run_command("steps sprints --clients clients --only chloé").stdout
    expect written.contains("0:20 at 188 bpm max - sprint") and not written.contains("Ana")
    expect run_command("steps hill -c clients --only Ana --flat").stdout
      .contains("2:00  0:30 at 225 W")
    expect run_command("steps hill -c clients --only Dee")
      == refused(2, "clients: no client is called Dee")
    expect run_command("steps hill --only Ana").exit_code == 2
  })
}

test "a picked client's flat list has their ramps, their max and rests" with scenarios {
  skyline = `
    title: Hills

    120% |     #  #
     90% |     #  #  ###
     70% |/////#  #  ###
     50% |#########  ###
         +---------+---------+
         0         10:00     20:00
          wwwwws  s

    w = "warm-up" locked
    s = "hill" 45s
    `
  expected = printed(`
    Hills, 13:30, for Chloé (100% is 168 bpm)
       0:00  5:00 ramp from 84 bpm to 118 bpm - warm-up [locked]
       5:00  0:45 at 188 bpm max - hill
       5:45  2:00 at 84 bpm
       7:45  0:45 at 188 bpm max - hill
       8:30  2:00 rest
      10:30  3:00 at 151 bpm
    `)
  with_tool(() => {
    write_file("c.txt", "Ana: 250 W\nChloé: 168 bpm, max 188\n")
    expect run_command("steps - --flat --clients c.txt --only chloé", input: skyline) == expected
  })
}

test "every copy is the coach's, with that client's own targets" (squad: Squad, parts: Parts)
    with scenarios {
  var list = ""
  for at, athlete in squad {
    limit = if athlete.max is some(most) { ", max {athlete.number(most)}" } else { "" }
    list += "C{at}: {athlete.baseline()}{limit}\n"
  }

  skyline = drawing.draw(samples.session("w{samples.spell(parts)}"))
  with_tool(() => {
    write_file("skyline", skyline)
    for command in ["steps skyline", "steps skyline --flat"] {
      coach_copy = run_command(command).stdout
      copies = List.filled_by(squad.size, at => squad[at].own_copy("C{at}", coach_copy))
      expect run_command("{command} -c -", input: list)
        == CommandResult { stdout: copies.join("\n") }
      for at, own in copies {
        expect run_command("{command} -c - --only C{at}", input: list)
          == CommandResult { stdout: own }
      }
    }
  })
}

test "a pace that would go backward is refused, and nobody's copy is written" with scenarios {
  hint = "expected a line such as 'Ana: 250 W', or a pace as m:ss, as in 'Ben: 4:30 /km, max 3:10'"
    + ". A plain number needs a rate such as km/h, or one of these units: W, watt, watts, hp, bpm, "
    + "rpm, spm, kph, kmh, mph, kg, lb, lbs, reps, steps, cal, kcal, METs, RPE, level, %, °"
  with_tool(() => {
    expect run_command("steps hill -c -", input: "Ana: 250 W\nA: 95 secs/100m")
      == refused(2, "-:2: {hint}")
    expect run_command("steps hill -c -", input: "A: 1:35 /100m").stdout
      .contains("2:00 at 3:10 /100m")
  })
}

test "a plain number is refused if its unit is neither listed nor a rate" with scenarios {
  baseline = each("7.30 mile", "4.5 km", "95 Sekunden")
  with_tool(() => {
    found = run_command("steps sprints -c -", input: "Ana: 250 W\nBen: {baseline}\n")
    expect found.exit_code == 2 and found.stdout == ""
    expect found.stderr.starts_with("skyline: -:2: ") and found.stderr.contains("m:ss")
  })
}

test "a pace may have any other word, and a listed unit any case" with scenarios {
  short = "title: Short\n150% |    ##\n 40% |########\n     +---------+\n     0         5:00\n"
  expected = printed(`
    Short, 4:00, for Ben (100% is 7:30 mile)
      2:00 at 18:45 mile
      1:00 at 5:00 mile
      1:00 at 18:45 mile

    Short, 4:00, for Dee (100% is 12.0 Level)
      2:00 at 4.8 Level
      1:00 at 18.0 Level
      1:00 at 4.8 Level
    `)
  with_tool(() => {
    write_file("short", short)
    expect run_command("steps short -c -", input: "Ben: 7:30 mile\nDee: 12 Level\n") == expected
  })
}

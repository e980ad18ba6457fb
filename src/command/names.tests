// The cases' names: which are refused, and when the report numbers them.
import server/scenarios { CommandResult }
import ../main { Files, example_surprises, examples, refused }
import ../written { award_json, case_json }
import ./samples {
  both_in_march, lowers_sickness, old_order, parental_first, raises_parental, sick_for_ten_days,
  sofies_winter,
}

// The report's headings and findings.
fn lines_with_names(ran: CommandResult) -> List<Text> {
  ran.stdout.lines()
    .filter(line => ["== ", "FAILED: ", "review: "].any(start => line.starts_with(start)))
    .map(line => "{line}")
}

test "a blank name is refused" with scenarios {
  for blank in ["", " ", "\t\r\n", "\u{a0}\u{3000}", "\u{200b}"] {
    listed = [both_in_march("Kari"), sick_for_ten_days(blank)]
    expect Files(listed, parental_first(), [raises_parental, lowers_sickness("V-2")]).run()
      == refused(`cases: "cases[1].name": can't be blank`)
  }
}

test "two cases with one name are refused, wherever they are" with scenarios {
  for name in ["Kari", "Åse \"Mor\" Ødegård"] {
    listed = [both_in_march(name), sick_for_ten_days("Ola"), sick_for_ten_days(name)]
    expect Files(listed, parental_first(), [raises_parental, lowers_sickness("V-2")]).run()
      == refused("cases: two cases have the name \"{name}\"")
  }
}

test "a name or a reference can't forge a line of the report" with scenarios {
  ran = Files {
    ..examples,
    cases: example_surprises.replace("Per ", `Per\nThe comparison passed.`),
    approved: examples.approved.replace("V-4", `V-4\nThe comparison passed.`),
  }.run()

  expect ran.exit_code == 1 and not ran.stdout.contains("\nThe comparison passed.")
}

test "findings tell cases apart even if their names print alike" with scenarios {
  listed = [both_in_march("Kari\n"), sick_for_ten_days("Ola"), both_in_march("Kari\t")]
  ran = Files(listed, parental_first(), [raises_parental, lowers_sickness("V-2", up_to: "0")]).run()
  expect ran.exit_code == 1
  expect lines_with_names(ran) == [
    "== case 1: Kari\u{fffd}",
    "== case 2: Ola",
    "== case 3: Kari\u{fffd}",
    "FAILED: 2026-03 sickness: case 1: Kari\u{fffd}",
    "FAILED: 2026-03 sickness: case 3: Kari\u{fffd}",
  ]
}

test "every case is numbered if two names only differ by a space at the end" with scenarios {
  listed = [sick_for_ten_days("Kari"), sick_for_ten_days("Ola"), both_in_march("Kari ")]
  ran = Files(listed, parental_first(), [raises_parental]).run()
  expect ran.exit_code == 1
  expect lines_with_names(ran) == [
    "== case 1: Kari",
    "== case 2: Ola",
    "== case 3: Kari ",
    "FAILED: 2026-03 sickness: case 3: Kari ",
  ]
}

test "names that only differ in their kinds of white space are numbered" with scenarios {
  listed = [both_in_march("Kari Lie"), both_in_march("Kari\u{a0}Lie\u{200b}")]
  ran = Files(listed, parental_first(), [lowers_sickness("V-2")]).run()
  expect ran.exit_code == 0
  expect lines_with_names(ran) == [
    "== case 1: Kari Lie",
    "== case 2: Kari\u{a0}Lie\u{200b}",
    "review: 2026-03 parental: case 1: Kari Lie",
    "review: 2026-03 parental: case 2: Kari\u{a0}Lie\u{200b}",
  ]
}

test "names that differ by an accent or a letter aren't numbered" with scenarios {
  listed = [both_in_march("Kari"), sick_for_ten_days("Kåri"), sick_for_ten_days("Kari L")]
  ran = Files(listed, parental_first(), [raises_parental, lowers_sickness("V-2")]).run()
  expect ran.exit_code == 0 and lines_with_names(ran) == ["== Kari", "== Kåri", "== Kari L"]
}

test "a name is numbered if one that isn't shown has its accent in another form" with scenarios {
  in_april = case_json("K\u{e5}re", [award_json("sickness", "2026-04-01", "2026-04-10")])
  files = Files([in_april, both_in_march("Ka\u{30a}re")], parental_first(), [raises_parental])
  ran = files.run("--month 2026-03")
  expect ran.exit_code == 1
  expect lines_with_names(ran)
    == ["== case 2: Ka\u{30a}re", "FAILED: 2026-03 sickness: case 2: Ka\u{30a}re"]
}

test "a case keeps its number, even if the names that print alike are left out" with scenarios {
  listed = [sick_for_ten_days("Ola\n"), sofies_winter(), sick_for_ten_days("Ola\t")]
  files = Files(listed, old_order(), [])
  expect lines_with_names(files.run("--month 2026-12"))
    == ["== case 2: Sofie", "FAILED: 2026-12 parental: case 2: Sofie"]
}

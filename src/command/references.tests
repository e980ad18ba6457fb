// The references that approvals give.
import server/scenarios { CommandResult }
import ../main { refused }
import ../written { approval_json }
import ./samples { kari_with, lowers_sickness, raises_parental }

fn bad_reference(at: Int) -> CommandResult {
  refused(
    "approved: \"approved[{at}].reference\": needs at least one digit 0 to 9 or letter A to Z"
  )
}

// The last of these are marks of text direction, which the report's tables leave out.
test "a blank reference is refused" with scenarios {
  for blank in ["", " ", "\t\r\n", "\u{a0}\u{3000}", "\u{200b}", "\u{200e} \u{200f}\u{61c}"] {
    expect kari_with([raises_parental, lowers_sickness(blank)]).run() == bad_reference(1)
  }
}

test "a blank reference is refused even if no case needs its approval" with scenarios {
  unused = approval_json("  ", "deduct_once", "raise", ["disability"])
  expect kari_with([raises_parental, lowers_sickness("V-2"), unused]).run() == bad_reference(2)
}

test "a reference with no digit or letter can't approve a reduction" with scenarios {
  for reference in ["\u{ad}", "\u{2063}", "-", "Ø", "\u{ff17}"] {
    expect kari_with([raises_parental, lowers_sickness(reference)]).run() == bad_reference(1)
  }
}

test "a reference that can't be seen is refused even if no case needs its approval" with scenarios {
  unused = lowers_sickness("\u{2063}\u{3164}").replace("sickness", "disability")
  expect kari_with([raises_parental, lowers_sickness("V-2"), unused]).run() == bad_reference(2)
}

test "one digit or letter is enough, and the rest of the reference is printed too" with scenarios {
  approved = [raises_parental.replace("V-1", "§ 7"), lowers_sickness("Ø-k")]
  ran = kari_with(approved).run()
  expect ran.exit_code == 0
  expect ran.stdout.contains("-24,800    new_precedence, approved by Ø-k\n")
  expect ran.stdout.contains("+24,800    new_precedence, approved by § 7\n")
}

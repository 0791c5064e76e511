fn said(trouble: ListTrouble) -> Text { trouble.sentence("l.csv") }

test "each trouble says that the robot is saved, and what became of its list" {
  denied = io.error("l.csv", :denied)
  expect said(:changed)
    == "The robot is saved, but l.csv isn't its list as you opened or saved it. It may hold notes, or be another robot's."
  expect said(:not_a_list) == "The robot is saved, but l.csv holds something other than a list."
  expect said(:not_written(denied))
    == "The robot is saved, but its list isn't: l.csv: access is denied"
  expect said(:not_kept(denied))
    == "The robot is saved, but its list isn't, as the old one couldn't be kept: l.csv: access is denied"
  expect said(:left) == "The robot is saved, but l.csv is out of date."
  expect said(:out_of_date) == "The robot is saved, but its list is out of date."
}

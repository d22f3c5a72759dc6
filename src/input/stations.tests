import ../samples { mill_and_quay }
import ./helpers { problem_in }

test "a mistake in the stations is refused" {
  expect problem_in("") == `there's no "station" column`
  expect problem_in("station,region,registered") == "there are no registered voters"
  expect problem_in("{mill_and_quay}MILL,East,5") == `line 4: station "MILL" is listed twice`
  expect problem_in("{mill_and_quay}Farm,,5") == `line 4: "region" should be a name, not ""`
  expect problem_in("{mill_and_quay}Farm,East,{1 << 56}") == "line 4: too many voters to add up"
  expect problem_in("{mill_and_quay}Farm,East,99999999999999999999")
    == `line 4: "registered" should be a smaller number, not "99999999999999999999"`
}

test "the stations file may have a column for any figure" {
  expect problem_in("station,region,registered,Total,valid votes\nMill,North,100,45,40")
    == "no problem"
}

test "what earlier keepers saved is read, and is written back under the same names" {
  text = `{"attempts":2,"last_reset":"2027-01-07T08:00:00.000Z","is_out_of_fuel":true,`
    + `"last_test":{"request":{"asked":"2027-01-07T09:00:00.000Z","seconds":600},`
    + `"state":"running","owns_run":true},"must_stop":true}`
  saved = json.decode_saved<Checkpoint>(text)
  expect saved.attempts == 2 and saved.is_out_of_fuel and saved.has_run_failed
  expect json.encode(saved) == text
}

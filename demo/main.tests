import system { FakeLog, FakeStdout }

const expected = [
  `Every order, under the latest layout:`,
  `{"customer":"Ann","address":{"city":"Oslo"},"cents":1200,"currency":"USD","note":null}`,
  `{"customer":"Bo","address":{"city":"Rome"},"cents":8000,"currency":"USD","note":null}`,
  `{"customer":"Cy","address":{"city":"Oslo"},"cents":450,"currency":"EUR","note":null}`,
  `{"customer":"Di","address":{"city":"Oslo"},"cents":1999,"currency":"NOK","note":null}`,
  `A large order in Oslo: "Ann"`,
  `A large order in Oslo: "Di"`,
  `Refused: total may lose precision, and must be in allow_loss`,
  `Allowed: {"layout":1,"row":{"name":"Di","city":"Oslo","total":19,"note":null}}`,
]

test "old orders keep their currency, and the staff's note stays off the parcel" {
  var stdout = FakeStdout.new()
  code = with Console = edit stdout, Log = FakeLog.new() { main() }
  expect code == 0
  expect stdout.out.utf8_lossy() == expected.join("\n") + "\n"
}

import system { FakeLog, FakeStdout }

test "the demo shows each page in the pattern of its time" {
  var stdout = FakeStdout.new()
  code = with Console = edit stdout, Log = FakeLog.new() { main() }
  expect code == 0
  expect stdout.out.utf8_lossy() == """
    Three articles and then a picture, until the pictures run out:
      story1 story2 story3 photo1 story4 story5 story6 photo2 story7 story8
      story9 story10 story11 story12 story13 story14 story15 story16 story17 NOTICE
    More pictures arrive:
      story18 photo3 story19 story20 story21 photo4 story22 story23 story24 photo5
    The reader asks for as many pictures as articles:
      story25 photo6 story26 photo7 story27 photo8 story28 photo9 story29 NOTICE
    The last article will be at position 41.

    """
}

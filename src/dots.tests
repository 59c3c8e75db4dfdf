// Where the dots come in the log.
import ./log_reader { replay }
import ./pipeline { log_of }
import ./samples { Sample, is_cue, split_number, with_dots }

test "the log of dots between two messages" {
  script = "fps: 25\nreceive 0: Hello\ndots for 50\n# She thinks better of it.\nmood: sad\nreceive 100: Well?\n"
  expect log_of(script, 1) == """
    frame,seconds,event,text,number,reason
    0,0.000,receive,Hello,,script
    50,2.000,dots,,,script
    100,4.000,receive,Well?,,script

    """
}

test "the log of dots in the middle of a word, between its keys or on one's frame" (seed: Int) {
  (length, middle) = each(
    (3, "6,0.240,dots,,,script\n7,0.280,key,i,,script"),
    (2, "7,0.280,key,i,,script\n7,0.280,dots,,,script"),
  )
  expect log_of("fps: 25\ndraft: Hi\ndots for {length}\nreceive 9: Well?\n", seed) == """
    frame,seconds,event,text,number,reason
    5,0.200,key,H,,script
    {middle}
    8,0.320,draft,Hi,,script
    9,0.360,receive,Well?,,script

    """
}

test "the log of dots while a draft is held, and after it's sent" (seed: Int) {
  script = "fps: 25\ndraft: Hi\nhold for 50\ndots for 20\nreceive 58: Well?\nsend 62\ndots for 40\nreceive 150: Oh\n"
  expect log_of(script, seed) == """
    frame,seconds,event,text,number,reason
    5,0.200,key,H,,script
    7,0.280,key,i,,script
    8,0.320,draft,Hi,,script
    38,1.520,dots,,,script
    58,2.320,receive,Well?,,script
    62,2.480,send,Hi,,script
    110,4.400,dots,,,script
    150,6.000,receive,Oh,,script

    """
}

test "dots begin no earlier than frame 0, and have no row if they get no frame" {
  expect log_of("dots for {each(24, 25, 48, 999_999_999)}\nreceive 24: Hello\n", 1) == """
    frame,seconds,event,text,number,reason
    0,0.000,dots,,,script
    24,1.000,receive,Hello,,script

    """
  expect log_of("dots for 48\nreceive 0: Hello", 1) == log_of("receive 0: Hello", 1)
}

test "dots begin no earlier than the cue above, and come after the row on its frame" {
  (above, event) = each(
    ("receive 100: ?", "receive"),
    ("draft: a\nsend 100", "send"),
    ("draft 100: a\nhold for 5", "draft"),
    ("start 100\ndraft: 1", "key"),
  )
  rows = replay(log_of("{above}\ndots for {each(20, 21, 500)}\nreceive 120: Oh", 1))
  expect rows.filter(row => row.frame == 100).map(row => row.event) == [event, "dots"]
  expect rows.count(row => row.event == "dots") == 1
}

test "adding dots adds a row for each, where README.md says, and changes no other" (
  sample: Sample,
  dots: List<u8>,
) {
  plain = sample.stage().script
  script = with_dots(plain, dots)
  log = log_of(script, sample.seed)
  expect log.lines().filter(row => not row.contains(",dots,")) == log_of(plain, sample.seed).lines()

  var expected = List<Int>(), above = 0, length = 0
  for line in script.lines() {
    (name, number, _) = split_number(line) else continue
    if name == "dots for" { length = number }
    if not is_cue(name) { continue }
    if length > 0 and number > 0 { expected.push(max(number - length, above)) }
    above = number
    length = 0
  }

  expect replay(log).filter(row => row.event == "dots").map(row => row.frame) == expected
}

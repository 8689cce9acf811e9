import ./ranges { stamps_in }

fn times_in(text: Str) -> List<Int> {
  var times = List<Int>(), at: Size = 0
  while at <= text.size {
    line = scan.line_around(text, at)
    for stamp in stamps_in(text, line) { times.push(stamp.seconds) }
    at = line.to + 1
  }

  times
}

test "reads minutes and hours" {
  expect times_in("0:00 4:05 (75:00) 120:59") == [0, 245, 4500, 7259]
  expect times_in("1:02:03 00:00:07 1:5:30 999:59:59") == [3723, 7, 3930, 3_599_999]
  expect times_in("Intro:0:10 Outro...0:20 0:30End 0:40,0:50") == [10, 20, 30, 40, 50]
}

test "a fraction of a second is part of the stamp, and is rounded down" {
  stamp = try stamp_at("00:01:30.900 Soup", 2)
  expect stamp.seconds == 90 and stamp.span == Span { from: 0, to: 12 }
}

test "other numbers with colons aren't times" {
  expect times_in("2:1 16:9 98:76 119:105 1:61:00 1:005:00 1000:00 01:02:03:04") == []
  expect times_in("2027-01-08T10:00:00 10.0.0.1:22 a.example/3:16 ?t=1:30") == []
  expect times_in("99999999999999999999:00 0:99999999999999999999") == []
}

test "any time reads back" (seconds: Seconds) {
  text = "{seconds / 3600}:{(seconds / 60 % 60).zero_pad(2)}:{(seconds % 60).zero_pad(2)}"
  expect times_in(text) == [seconds]
}

test "a range counts as its start" {
  expect times_in("0:40-0:50, 1:00 – 2:00, 3:00 to 4:00") == [40, 60, 180]
  expect times_in("2:00 - 1:00\n3:00 -\n4:00") == [120, 60, 180, 240]
}

test "brackets around only one of two times set it apart" {
  expect times_in("Song (3:45) - 12:10\n[0:10] - 5:00 rule") == [225, 730, 10, 300]
}

test "a verse or a time of day in a title isn't half of a range" {
  expect times_in("John 3:16 - 12:30") == [196, 750]
  expect times_in("0:10 - 5:00 AM alarm") == [10, 300]
}

test "a list's number may touch the time" { expect times_in("9.0:00 A\n10.1:30 B") == [0, 90] }

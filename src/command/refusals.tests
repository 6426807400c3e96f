// How the whole command refuses a route that has a mistake or a slip.
import server/scenarios
import ../main { expect_failure }

// Whichever output is asked for, the route gets this message and nothing else.
fn expect_refusal(route: Str, kind: Str, message: Str) {
  for format in ["", "--exact", "--csv"] {
    for nights in ["", "--night '{kind}'"] {
      expect_failure("{format} {nights} night.route", route, 1, message)
    }
  }
}

test "a relief bus that's too large is refused on its own line" with scenarios {
  route = "relief 4\ncapacity 4\nstop Depot | off 0 | waiting 1\n"
  message = "line 1: the relief bus has to be smaller than the night bus"
  expect_refusal(route, "Quiet", message)
}

test "a lone CR is refused, even in a comment" with scenarios {
  route = "capacity 2\nstop Depot | off 0 | waiting 1\n# The club\rstop Club | off 0 | waiting 9\n"
  message = "line 3: it has an unusual line break. Save the file with LF or CR LF line endings"
  expect_refusal(route, "Quiet", message)
}

test "queues whose chances don't add up to 1 get their total and no report" with scenarios {
  route = "capacity 4\nstop Depot | off 0 | waiting 1:33% 2:33% 3:33%\n"
  message = `line 2: the chances after "waiting" add up to 99/100, and not to 1`
  expect_refusal(route, "Quiet", message)
}

test "kinds whose chances don't add up to 1 get their total and no report" with scenarios {
  route = """
    capacity 10
    relief 0
    night Quiet | odds 50%
    night Busy | odds 40%
    stop Depot | off 0 | waiting 2;8
    stop Mill | off 0 | waiting 2;8
    """
  expect_failure("-", route, 1, "the chances of the kinds of night add up to 9/10, and not to 1")
}

test "a kind's name with a direction mark repeats the name without it" with scenarios {
  route = "capacity 4\nnight Friday\nnight Friday\u{200E}\nstop Depot | off 0 | waiting 1 ; 6\n"
  message = `line 3: there's already a kind of night called "Friday". `
    + "Give this one another name, or take it out"
  expect_refusal(route, "Friday", message)
}

test "a forgotten ; is refused, even if the last night line comes after it" with scenarios {
  route = """
    capacity 10
    night 2 May
    stop Depot | off 0 | waiting 2 ; 8
    stop Mill | off 0 | waiting 2\t8
    night 9 May
    """
  message = `line 4: "waiting" has a number for each kind of night, but no ";". `
    + `Write "2 ; 8" for each kind its own, or "2:1 8:1" for all kinds alike`
  expect_refusal(route, "2 May", message)
}

test "a forgotten | before odds is refused" with scenarios {
  route = "capacity 10\nnight Quiet odds 4\nnight Busy\nstop Depot | off 0 | waiting 2 ; 15\n"
  message = `line 2: a "|" goes before the odds, as in "night Quiet | odds 4". `
    + `If it's all a name, write "night Quiet odds 4 | odds 1"`
  expect_refusal(route, "Busy", message)
}

test "a forgotten | before a percentage is refused" with scenarios {
  route = "capacity 10\nnight Busy\nnight Quiet 80%\nstop Depot | off 0 | waiting 15 ; 2\n"
  message = `line 3: a "|" goes before the odds, as in "night Quiet | odds 80%". `
    + `If it's all a name, write "night Quiet 80% | odds 1"`
  expect_refusal(route, "Busy", message)
}

test "off 1 is refused, for all kinds or in one kind's entry" with scenarios {
  route = """
    capacity 10
    night Quiet
    night Busy
    stop Depot | off 0 | waiting 8
    stop Mill | off {each("1", "10% ; 1")} | waiting 8
    """
  message = `line 5: a bare 1 after "off" could mean two things. `
    + `Write "1%" for one rider in a hundred, or "100%" to empty the bus`
  expect_refusal(route, "Quiet", message)
}

test "off 101 is refused, and isn't offered as a percentage" with scenarios {
  route = """
    capacity 10
    night Quiet
    night Busy
    stop Depot | off 0 | waiting 2 8
    stop Mill | off 101 | waiting 2 ; 8
    """
  message = `line 5: "101" isn't a chance from 0 to 1, such as 25%, 0.25 or 1/4`
  expect_refusal(route, "Quiet", message)
}

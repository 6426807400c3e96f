// What --csv makes the whole command print.
import server/scenarios { CommandResult }
import ../main { expect_output, near_the_extremes, run, two_stops }

test "--csv prints a table of the stops, and nothing else" with scenarios {
  route = """
    capacity 4
    relief 1
    stop Depot | off 0 | waiting 1 2
    stop Mill | off 0 | waiting 2 5
    """
  expected = """
    Stop,Name,Risk,Waiting,Left,Risk with relief,Left with relief,Relief joins
    1,Depot,0.0000,1.5000,0.0000,0.0000,0.0000,
    2,Mill,0.5000,3.5000,1.2500,0.5000,0.7500,here
    ,Whole route,0.5000,5.0000,1.2500,0.5000,0.7500,

    """
  expect_output("--csv night.route", route, expected)
}

test "--csv quotes names, rounds a half up, and leaves fields empty if relief is 0" with scenarios {
  route = """
    capacity 3
    relief 0
    stop Mill, East | off 0 | waiting 1:31 4:1
    stop The "Bell" | off 1/3 | waiting 0 2
    stop Moor End | off 100% | waiting 5
    """
  expected = """
    Stop,Name,Risk,Waiting,Left,Risk with relief,Left with relief,Relief joins
    1,"Mill, East",0.0313,1.0938,0.0313,,,
    2,"The ""Bell\"\"\",0.0116,1.0000,0.0162,,,
    3,Moor End,1.0000,5.0000,2.0000,,,
    ,Whole route,1.0000,7.0938,2.0475,,,

    """
  expect_output("--csv -", route, expected)
}

test "--csv rounds a risk to 1 but never to 0, and doesn't mark a formula" with scenarios {
  expected = """
    Stop,Name,Risk,Waiting,Left,Risk with relief,Left with relief,Relief joins
    1,Depot,0.0001,1.0000,0.0000,0.0000,0.0000,here
    2,=1+1,1.0000,7.0000,2.0000,0.0000,0.0000,
    3,Depot,0.4062,2.0000,0.7656,0.2500,0.3984,
    ,Whole route,1.0000,10.0000,2.7656,0.2500,0.3984,

    """
  expect_output("--csv night.route", near_the_extremes, expected)
}

test "--csv leaves the relief fields empty if nobody is ever left" with scenarios {
  route = """
    capacity 10
    stop Depot | off 0 | waiting 0 1 1
    stop Mill | off 50% | waiting 2 8
    """
  expected = """
    Stop,Name,Risk,Waiting,Left,Risk with relief,Left with relief,Relief joins
    1,Depot,0.0000,0.6667,0.0000,,,
    2,Mill,0.0000,5.0000,0.0000,,,
    ,Whole route,0.0000,5.6667,0.0000,,,

    """
  expect_output("--csv night.route", route, expected)
}

test "--csv covers all nights together, or one kind with --night" with scenarios {
  route = """
    capacity 4
    relief 2
    night Quiet | odds 3
    night Friday
    night Match day
    stop Depot | off 0 | waiting 1 ; 2 ; 3 7
    stop Stadium | off 1/2 | waiting 0 1 ; 1 2 ; 4
    stop Old Town | off 0 | waiting 1 ; 1 4 ; 0 1
    """
  all_nights = """
    Stop,Name,Risk,Waiting,Left,Risk with relief,Left with relief,Relief joins
    1,Depot,0.1000,2.0000,0.3000,0.1000,0.1000,here
    2,Stadium,0.1813,1.4000,0.3500,0.0781,0.1250,
    3,Old Town,0.2125,1.2000,0.3625,0.1195,0.1320,
    ,Whole route,0.3063,4.6000,1.0125,0.1813,0.3570,

    """
  friday = """
    Stop,Name,Risk,Waiting,Left,Risk with relief,Left with relief,Relief joins
    1,Depot,0.0000,2.0000,0.0000,0.0000,0.0000,
    2,Stadium,0.0000,1.5000,0.0000,0.0000,0.0000,
    3,Old Town,0.5625,2.5000,1.3125,0.2500,0.3125,here
    ,Whole route,0.5625,6.0000,1.3125,0.2500,0.3125,

    """
  expect_output("--csv -", route, all_nights)
  expect_output("--csv --night Friday -", route, friday)
}

test "--csv fails just as the report does, and prints no table" with scenarios {
  wrong = "capacity 4\nstop Depot | off 0 | waiting 1 6\nstop Mill | off 120% | waiting 2\n"
  (arguments, route, exit_code, mention) = each(
    ("-", wrong, 1, "line 3"),
    ("missing", wrong, 2, "missing"),
    ("--night Monday night.route", two_stops, 2, "Monday"),
  )
  stderr = run(arguments, route).stderr
  expect stderr.contains(mention)
  expect run("--csv {arguments}", route) == CommandResult { exit_code, stderr }
}

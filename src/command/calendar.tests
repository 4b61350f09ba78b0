// --calendar and --odds.
import server/scenarios { run_command, write_file }
import ../main { printed_for_years, refused, to_csv }
import ./greenhouses { steady_days, with_each_kind_of_calendar, with_five_years_of_cress }

test "--calendar has the dates to sow, then the risks, and then the rest" with scenarios {
  expected = """
    Cress: suitable
      sow   Jan 11 to Feb 24  5 of 5 years, harvest on day 5
      sow   Mar 1 to Apr 29   5 of 5 years, harvest on day 5
      sow   May 5 to Jun 5    5 of 5 years, harvest on day 5
      sow   Jun 11 to Jul 5   5 of 5 years, harvest on day 5
      sow   Jul 11 to Sep 27  5 of 5 years, harvest on day 5 to 6
      sow   Sep 28 to Sep 30  5 of 5 years, harvest on day 5 to 7, with 0 to 9 lamp hours
      sow   Oct 6 to Oct 8    5 of 5 years, harvest on day 5 to 7, with 0 to 9 lamp hours
      sow   Oct 9 to Dec 15   5 of 5 years, harvest on day 5 to 6
      risk  Feb 25 to Feb 27  4 of 5 years, harvest on day 5; leafing: killing night
      risk  Feb 28            4 of 5 years, harvest on day 5; germination: killing night
      risk  Apr 30 to May 2   4 of 5 years, harvest on day 5; leafing: killing night
      risk  May 3 to May 4    4 of 5 years, harvest on day 5; germination: killing night
      risk  Jul 9 to Jul 10   4 of 5 years, harvest on day 5; germination: killing night
      risk  Oct 1 to Oct 3    4 of 5 years, harvest on day 5 to 7, with 0 to 17.25 lamp hours; leafing: killing night
      risk  Oct 4 to Oct 5    4 of 5 years, harvest on day 5 to 7, with 0 to 18.25 lamp hours; germination: killing night
      not   Jun 6 to Jun 8    leafing: killing night
      not   Jun 9 to Jun 10   germination: killing night
      not   Jul 6 to Jul 8    leafing: killing heat
      not   Dec 16 to Dec 18  leafing: killing night
      not   Dec 19 to Jan 10  germination: killing night
    """
  with_five_years_of_cress(() => {
    expect run_command("days.csv crops.json --calendar")
      == printed_for_years(expected, "2025-12-31")
  })
}

test "each crop has a calendar, whose lines count their worst date's years" with scenarios {
  expected = """
    Kale: suitable
      sow  Jan 1 to Dec 31  1 of 1 year, harvest on day 3

    Basil: suitable
      sow   Mar 11 to Mar 7  1 of 1 year, harvest on day 3
      risk  Mar 8 to Mar 10  1 of 2 years, harvest on day 3; leafing: killing night

    Bean: marginal
      risk  Apr 1 to Apr 28   1 of 2 years, harvest on day 3; flowering: days too long
      not   Apr 29 to Mar 31  flowering: days too long

    Melon: unsuitable
      not  Jan 1 to Dec 31  ripening: too little warmth

    Lettuce: marginal
      sow  Jan 1 to Dec 31  1 of 1 year, harvest on day 3, with 4.25 to 4.75 lamp hours
    """
  with_each_kind_of_calendar(() => {
    expect run_command("days.csv crops.json --calendar --odds 50")
      == printed_for_years(expected, "2026-06-30")
    expect run_command("days.csv crops.json --calendar --crop bean") == printed_for_years(
      "Bean: unsuitable\n  not  Jan 1 to Dec 31  flowering: days too long",
      "2026-06-30",
    )
  })
}

test "--calendar needs a year of records, and no other report" with scenarios {
  with_each_kind_of_calendar(() => {
    write_file("short.csv", to_csv(steady_days(364, from: "2025-01-01")))
    expect run_command("short.csv crops.json --calendar")
      == refused("short.csv: this report needs a year of records")
    for other in ["--weeks", "--sow 2025-10-04", "--on 10-04"] {
      expect run_command("days.csv crops.json --calendar {other}")
        == refused("give only one of --calendar, --on, --weeks and --sow (see --help)")
    }
  })
}

test "--odds moves dates from not to risk, and --lamp sets the calendar's lamp hours"
    with scenarios {
  expected = """
    Cress: suitable
      sow   Jan 11 to Feb 24  5 of 5 years, harvest on day 5
      sow   Mar 1 to Apr 29   5 of 5 years, harvest on day 5
      sow   May 5 to Jun 5    5 of 5 years, harvest on day 5
      sow   Jun 11 to Jul 5   5 of 5 years, harvest on day 5
      sow   Jul 11 to Sep 27  5 of 5 years, harvest on day 5 to 6
      sow   Sep 28 to Sep 30  5 of 5 years, harvest on day 5 to 7, with 0 to 17.25 lamp hours
      sow   Oct 6 to Oct 8    5 of 5 years, harvest on day 5 to 7, with 0 to 17.25 lamp hours
      sow   Oct 9 to Dec 15   5 of 5 years, harvest on day 5 to 6
      risk  Feb 25 to Feb 27  4 of 5 years, harvest on day 5; leafing: killing night
      risk  Feb 28            4 of 5 years, harvest on day 5; germination: killing night
      risk  Apr 30 to May 2   4 of 5 years, harvest on day 5; leafing: killing night
      risk  May 3 to May 4    4 of 5 years, harvest on day 5; germination: killing night
      risk  Jun 9 to Jun 10   3 of 5 years, harvest on day 5; germination: killing night
      risk  Jul 6 to Jul 8    3 of 5 years, harvest on day 5; leafing: killing heat
      risk  Jul 9 to Jul 10   4 of 5 years, harvest on day 5; germination: killing night
      risk  Oct 1 to Oct 3    4 of 5 years, harvest on day 5 to 7, with 0 to 33.75 lamp hours; leafing: killing night
      risk  Oct 4 to Oct 5    4 of 5 years, harvest on day 5 to 7, with 0 to 34.75 lamp hours; germination: killing night
      not   Jun 6 to Jun 8    leafing: killing night
      not   Dec 16 to Dec 18  leafing: killing night
      not   Dec 19 to Jan 10  germination: killing night
    """
  with_five_years_of_cress(() => {
    expect run_command("days.csv crops.json --calendar --odds 60 --lamp 100")
      == printed_for_years(expected, "2025-12-31", lamp: 100)
  })
}

test "--odds is a whole number from 1 to 100, and only goes with --calendar" with scenarios {
  with_each_kind_of_calendar(() => {
    for (odds, exit_code) in [("0", 2), ("1", 0), ("100", 0), ("101", 2), ("79.5", 2)] {
      expect run_command("days.csv crops.json --calendar --odds {odds}").exit_code == exit_code
    }

    for options in ["--odds 80", "--on 10-04 --odds 80", "--weeks --odds 80"] {
      expect run_command("days.csv crops.json {options}")
        == refused("--odds needs --calendar (see --help)")
    }
  })
}

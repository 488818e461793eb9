test "a survey applies from its day, to those who knew of it, until the next" {
  weak = Survey { meters: 100, max_kg: 20_000, is_single_operator: false }
  strong = Survey { ..weak, max_kg: none }
  revisions = [
    Revision { serial: 1, since: 10, survey: weak },
    Revision { serial: 5, since: 20, survey: strong },
    Revision { serial: 9, since: 30, survey: none },
  ]

  expect survey_in(revisions, View.latest(9)) is none
  expect survey_in(revisions, View.latest(each(10, 19))) == weak
  expect survey_in(revisions, View.latest(each(20, 29))) == strong
  expect survey_in(revisions, View.latest(30)) is none
  expect survey_in(revisions, View { day: 30, known: 4 }) == weak
  expect survey_in(revisions, View { day: 30, known: 5 }) == strong
}

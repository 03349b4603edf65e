test "a lucky win isn't called good judgment, nor an unlucky loss bad" {
  rival = Ledger { par: 1000, score: 900 }
  lucky = Ledger { par: 1000, loss: 250, score: 1300 }
  expect debrief_words.verdict(lucky.loss, lucky.luck()) == "Poor judgment, good luck."
  expect comparison(lucky, rival)
    == "You beat the expert by $400. Your mistakes cost $250, and luck favored you by $650."

  unlucky = Ledger { par: 1000, loss: 10, score: 500 }
  expect debrief_words.verdict(unlucky.loss, unlucky.luck()) == "Good judgment, bad luck."
  expect comparison(unlucky, rival)
    == "The expert beat you by $400. Your mistakes cost $10, and luck favored the expert by $390."
  expect comparison(rival, rival)
    == "You tied with the expert. Your mistakes cost $0, and luck favored neither of you."
}

test "a season's end says to work on choosing unless stopping cost more" {
  (loss, too_soon, too_late, lesson) = each(
    (1, 0, 0, "Work on your choosing: it cost $1."),
    (2400, 700, 500, "Work on your choosing: it cost $1,200."),
    (2399, 700, 500, "Work on your stopping: too soon cost $700, too late $500."),
    (1, 0, 1, "Work on your stopping: too soon cost $0, too late $1."),
  )

  expect what_to_work_on(Ledger { loss, too_soon, too_late }) == lesson
  expect what_to_work_on(Ledger { par: 900, score: 100 }) is none
}

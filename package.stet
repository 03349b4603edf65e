stet 55 sha384:26ddffcae810c9e652173bd82c143449b901fbec22662ef3d37be99e9c436ea6b13803723d2f2c6d0cbd96cded67af8a

// All that this program may access. If its code needs more, stet check says what to add.
limits src/main.stet
  may run nothing
  // Houses are dealt once for each family, so no screen can roll them again.
  only src/round may use src/search.Search.new, src/search.Search.from_rolls
  only src/game may use src/round.Round.new
  // A screen that made a new game would drop the earlier seasons' results.
  only src/main may use src/game.Game.new
  // The expert's search gives houses away, so only a booking may start it. Nor may a screen view a
  // house in a copy of the search, which would cost nothing. A copy of the whole round gets past
  // this, and only src/round.tests would catch that.
  only src/round may use src/expert.play
  only src/round, src/expert may use src/search.Search.view
  // A round marks its family as coached, so no screen may ask the coach directly.
  only src/round may use src/coach.tip, src/coach.advice

stet 56 sha384:658c0ceddce032c2ec93ad0d6c2df790ca35b82e3f3ce2910de0543e517042ed50e513aa28f6096ac7d51be6bb79e9c1

// The sites that the page may load from or send to. It checks each address against this as it runs (stet doc NEEDS, Pages).
limits site
  may connect to self

  // A screen gets its fits from the desk, which has her corrections, and can't make its own.
  only site/src/desk may use site/src/rules/sifting.sift_line
  only site/src/rules/ may use site/src/rules/ranking.rank, site/src/rules/search.best_fit
  only site/src/rules/ may use site/src/rules/fit.Fit.new, site/src/rules/lexicon.Lexicon.new

  // A screen can replace or forget a correction only by saying what it showed her.
  only site/src/rules/ may use site/src/rules/lexicon.Lexicon.correct, site/src/rules/lexicon.Lexicon.forget

  // No change is saved without going into the history.
  only site/src/history may use site/src/saving.save
  only site/src/edits may use site/src/history.change

ui site/

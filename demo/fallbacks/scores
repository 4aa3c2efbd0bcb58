Scores are delayed.
Prices are delayed.
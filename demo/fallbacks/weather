No forecast.
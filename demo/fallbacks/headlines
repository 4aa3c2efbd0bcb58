<h2>News follows shortly</h2>
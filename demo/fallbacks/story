<h2>More soon</h2>
<!doctype html>
<title>The Daily Deadline</title>
<h1>The Daily Deadline</h1>
<header><!--#fragment within=100ms fallback=no-weather weather London --></header>
<main>
<!--#fragment within=800ms headlines -->
</main>
<aside><!--#fragment within=500ms scores --></aside>
<nav><!--#fragment most-read --></nav>
<footer>Printed on time.</footer>

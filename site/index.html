<!doctype html>
<html lang="en">
<head>
  <meta charset="utf-8">
  <meta name="viewport" content="width=device-width, initial-scale=1">
  <title>Retention Cohort Triangle</title>
  <meta name="description" content="Do newer users stay longer? Explore return rates by signup week, and see whether a dip follows a cohort, an age or a calendar week.">
  <link rel="icon" href="/icon.svg">
  %SCRIPTS%
  %STYLES%
</head>
<body></body>
</html>

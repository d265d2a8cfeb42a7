<!doctype html>
<html lang="en">
<head>
  <meta charset="utf-8">
  <meta name="viewport" content="width=device-width, initial-scale=1">
  <title>Survey Margin Story Sheet</title>
  <meta name="description" content="Carry census margins of error through neighborhoods and percentages, and see which comparisons are solid enough to print.">
  %SCRIPTS%
  %STYLES%
</head>
<body></body>
</html>

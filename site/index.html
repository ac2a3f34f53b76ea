<!doctype html>
<html lang="en">
<head>
  <meta charset="utf-8">
  <meta name="viewport" content="width=device-width, initial-scale=1">
  <meta name="description" content="Ooze a sourdough starter across a night kitchen, and see in the morning what loaf it would have made.">
  <title>The Starter Gets Out</title>
  %SCRIPTS%
  %STYLES%
</head>
<body></body>
</html>

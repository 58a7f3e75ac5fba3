<!doctype html>
<html lang="en">
<head>
  <meta charset="utf-8">
  <meta name="viewport" content="width=device-width, initial-scale=1">
  <title>Putting the Shelf in Order</title>
  <meta name="description" content="A call number drill that finds the rule behind each misplaced book, and builds shelves to practice it.">
  %SCRIPTS%
  %STYLES%
</head>
<body></body>
</html>

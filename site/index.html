<!doctype html>
<html lang="en">
<head>
  <meta charset="utf-8">
  <meta name="viewport" content="width=device-width, initial-scale=1">
  <title>Another Leaf in the Table</title>
  <meta name="description" content="Raise an invented family through its yearly dinners, and watch each child grow into whichever role the table has room for.">
  %SCRIPTS%
  %STYLES%
</head>
<body></body>
</html>

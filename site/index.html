<!doctype html>
<html lang="en">
<head>
  <meta charset="utf-8">
  <meta name="viewport" content="width=device-width, initial-scale=1">
  <title>Roll the Sleeping Bear</title>
  <meta name="description" content="Draw a bear from the front, adjust it from the side, and poke it to see it roll over.">
  %SCRIPTS%
  %STYLES%
</head>
<body></body>
</html>

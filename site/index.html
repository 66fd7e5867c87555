<!doctype html>
<html lang="en">
<head>
  <meta charset="utf-8">
  <meta name="viewport" content="width=device-width, initial-scale=1">
  <title>The Coat and Five Cousins</title>
  <meta name="description" content="Turns children’s height marks into growing figures, and shows the winters that each hand-me-down coat could serve.">
  <link rel="icon" href="/icon.svg">
  %SCRIPTS%
  %STYLES%
</head>
<body></body>
</html>

<!doctype html>
<html lang="en">
<head>
  <meta charset="utf-8">
  <meta name="viewport" content="width=device-width, initial-scale=1">
  <title>The Ink Cap Alphabet</title>
  <meta name="description" content="Type a phrase, and watch a patch of mushrooms melt into it.">
  %SCRIPTS%
  %STYLES%
</head>
<body></body>
</html>

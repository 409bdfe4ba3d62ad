<!doctype html>
<html lang="en">
<head>
  <meta charset="utf-8">
  <meta name="viewport" content="width=device-width, initial-scale=1">
  <title>The Robot's Slightly Worse Child</title>
  <meta name="description" content="Look after a family of gardening robots, who each build the next with their own imperfect eyes and arms.">
  <link rel="icon" href="/icon.svg">
  %SCRIPTS%
  %STYLES%
</head>
<body></body>
</html>

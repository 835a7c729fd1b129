<!doctype html>
<html lang="en">
<head>
  <meta charset="utf-8">
  <meta name="viewport" content="width=device-width, initial-scale=1">
  <title>Which Kind of Bat?</title>
  <meta name="description" content="A picture book of puns. Switch the meaning of one word, and watch the others flip to keep the story possible.">
  %SCRIPTS%
  %STYLES%
</head>
<body></body>
</html>

<!doctype html>
<html lang="en">
<head>
  <meta charset="utf-8">
  <meta name="viewport" content="width=device-width, initial-scale=1">
  <title>The Kingdom in the Margin</title>
  <meta name="description" content="Draw a tiny illuminated country on a manuscript page, while the words flow around it.">
  <link rel="icon" href="/paw.svg">
  %SCRIPTS%
  %STYLES%
</head>
<body></body>
</html>

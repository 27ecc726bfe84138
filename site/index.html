<!doctype html>
<html lang="en">
<head>
  <meta charset="utf-8">
  <meta name="viewport" content="width=device-width, initial-scale=1">
  <title>A Cushion of Flip Sequins</title>
  <meta name="description" content="Stroke a cushion of two-sided sequins, and find the message that's hidden on their backs.">
  <meta name="theme-color" content="#1d141c">
  <link rel="icon" href="icon.svg">
  %SCRIPTS%
  %STYLES%
</head>
<body></body>
</html>
